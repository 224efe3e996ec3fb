# assortment

Chooses which options to offer, and at which listed prices, when each customer takes their favorite available option and adding one can steal from another.
