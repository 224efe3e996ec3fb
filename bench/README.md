# Measured times
bench/main.stet times a search on a made-up market, in which each type ranks its options at random. That's a hard case. To get the first row below, run:
```text
stet build bench/main.stet -o tmp/bench
tmp/bench 20 3 300 5 8 1000000
```
The times are for one core, and can vary by up to double from run to run.

## Without house rules
| Options | Prices each | Types | Options ranked | Limit | Branches allowed | Time | Result |
|-:|-:|-:|-:|-:|-:|-:|-|
| 20 | 3 | 300 | 5 | 8 | any number | 0.2 s | the best |
| 30 | 3 | 500 | 5 | 10 | any number | 0.8 s | the best |
| 50 | 3 | 1,000 | 5 | 10 | any number | 18 s | the best |
| 2 | 1,000 | 500 | 2 | 2 | any number | 5 s | the best |
| 4 | 100 | 500 | 4 | 4 | any number | 7 s | the best |
| 100 | 3 | 1,000 | 5 | 20 | 1,000 | 2 s | within 8% of its ceiling |
| 300 | 3 | 1,000 | 300 | 20 | 10 | 4 s | within 1% of its ceiling |
| 1,000 | 3 | 10,000 | 5 | 50 | 100 | 2 s | within 3% of its ceiling |

In the unfinished rows, improving the menus after the search takes at most about a third of the time.

## With house rules
Give the most changes as one more number. In these markets each option has 3 prices, and each ten options are a category, from 1 to 3. Today's menu has two of each ten, which fills the limit.

| Options | Types | Options ranked | Limit | Most changes | Branches allowed | Time | Result |
|-:|-:|-:|-:|-:|-:|-:|-|
| 100 | 1,000 | 5 | 20 | 3 | any number | 0.1 s | the best |
| 100 | 1,000 | 5 | 20 | 10 | 1,000 | 0.4 s | the best |
| 1,000 | 10,000 | 5 | 200 | 3 | any number | 4 s | the best |
| 1,000 | 10,000 | 5 | 200 | 5 | any number | 48 s | the best |
| 10,000 | 30,000 | 5 | 2,000 | 3 | any number | 10 s | the best |
| 300 | 1,000 | 300 | 60 | 2 | any number | 33 s | the best |
| 1,000 | 10,000 | 5 | 200 | 100 | 10 | 2 s | within 4% of its ceiling |

## Memory
A market of 1,000 options, 39 prices and 50,000 types that each rank 10 has about ten million accepted prices. With a limit of 50, its peak is 1.5 GB with a budget of 1, and 2.6 GB with 20.
