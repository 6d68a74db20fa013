# range_extremes
A frozen array that locates the minimum or maximum of any range in constant time, and lazily lists a range's best items in order.
