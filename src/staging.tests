expect halfway([0, 0, 0], [10, 5, 3]) == [5, 2, 2]
expect halfway([4, 4, 4, 4], [5, 5, 5, 5]) == [4, 5, 4, 5]
expect halfway_from_deeper([0, 0, 0], [0, 0, 5], [6, 6, 6]) == [1, 2, 6]
expect halfway_from_deeper([0, 0, 0], [0, 5, 5], [6, 6, 6]) == [0, 5, 5]
