expect title_for(each(0, 24)) == "unknown"
expect title_for(each(25, 99)) == "talked of"
expect title_for(each(100, 299)) == "trusted"
expect title_for(each(300, 999)) == "famous"
expect title_for(each(1_000, 1_000_000)) == "legendary"

expect [4, 7, 8, 23, 24].map(population => room_for(population)) == [1, 1, 2, 5, 6]
