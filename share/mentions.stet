// A message gives the numbers of at most this many requests, and then says that there are others.
pub const most_named = 10
