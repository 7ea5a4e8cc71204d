import ./samples { book, book_fields, spliced, stored_in }

test "a record in the usual order has no other" {
  expect possible_orders(book(), 5) == [[0, 1, 2, 3, 4]]
}

test "the positions give the order when a length is spoiled, and the lengths when a position is" {
  shuffled = stored_in(book_fields, [0, 2, 3, 4, 1])
  expect possible_orders(spliced(shuffled, each(39, 43), 1, "?"), 5)
    == [[0, 1, 2, 3, 4], [0, 2, 3, 4, 1]]
}
