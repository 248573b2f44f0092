// Money and stars.

// Every sum that the page shows is written by this, so none lacks its comma.
pub fn dollars(amount: Int) -> Text { "${amount.with_commas()}" }

expect [0, 999, 1000, 1320].map(dollars) == ["$0", "$999", "$1,000", "$1,320"]
