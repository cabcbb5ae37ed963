// Why the columns that measure over the tolerance are the ones that the claims on picking speak of.

part of picking

// It has just the spare columns that miss, and just the barred ones that need help.
proof fn Missing.is_complete(self, search: Search, unmet: [Int], tolerance: F64) {
  require @divides(search, unmet)
  require every index in 0..search.roles.size {
    unmet.has(index) == misses(search, index, tolerance)
  }

  claim every index, role in search.roles {
    @spare.has(index) == (role is :spare and misses(search, index, tolerance))
  }

  claim every index in 0..search.roles.size {
    @needy.has(index) == needs_help(search, index, tolerance)
  }
}
