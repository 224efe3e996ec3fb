// Why a type's pick and fallback are enough to tell what a change would do.
part of trial

proof fn margin_after_is_right(
  menu: Menu,
  option: Text,
  change: Change,
  ranking: [Preference],
  standing: Standing,
  mentions: [Mention],
) {
  require is_standing(standing, ranking, SpecMap.of(menu))
    and are_mentions_of(mentions, ranking, option)
  require mentions.size <= Size.max_items() and option.size <= Size.max_items()
  claim standing.pick.margin == margin_of(ranking, SpecMap.of(menu))
  claim margin_after(change, standing, mentions)
    == margin_of(ranking, changed(menu, option, change))

  is_picked = mentions.any(mention => mention.place == standing.pick.place)
  rival = if is_picked { standing.fallback } else { standing.pick }
  prove is_favorite(rival, ranking, SpecMap.of(menu).without(option))
}
