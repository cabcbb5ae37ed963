// The part that each column plays in a search.

import ./selection { is_ascending_below }

// A spare column is one that may be picked, and hasn't been. Only those two roles ever change.
internal table Role | is_chosen: Bool {
  required          | true
  picked            | true
  spare             | false
  barred            | false
}

internal fn count_chosen(roles: [Role]) -> Size { roles.count(role => role.is_chosen) }

// Returns these roles with the spare ones among `indexes` picked.
internal fn with_picked(roles: [Role], indexes: [Int]) -> List<Role> {
  claim keeps_limits(roles, result)
  claim every index in 0..roles.size {
    result[index]
      == if roles[index] is :spare and indexes.has(index) { :picked } else { roles[index] }
  }

  List.filled_by(roles.size, index => {
    if roles[index] is :spare and indexes.has(index) { Role.picked } else { roles[index] }
  })
}

internal fn with_all_picked(roles: [Role]) -> List<Role> {
  roles.map(role => if role is :spare { Role.picked } else { role })
}

// Returns those of `indexes` that have this role.
internal fn with_role(indexes: [Int], roles: [Role], role: Role) -> List<Int> {
  proved require every index in indexes { 0 <= index < roles.size }

  claim never panics
  claim every index in result { 0 <= index < roles.size }
  claim every index in 0..roles.size {
    result.has(index) == (indexes.has(index) and roles[index] == role)
  }

  indexes.filter(index => roles[index] == role)
}

// No column has become required or barred, or has stopped being so.
internal spec fn keeps_limits(before: [Role], after: [Role]) -> Bool {
  after.size == before.size and every index in 0..before.size {
    (after[index] is :required) == (before[index] is :required)
      and (after[index] is :barred) == (before[index] is :barred)
  }
}

internal spec fn spares(roles: [Role]) -> Int { roles.count(role => role is :spare) }

internal proof fn spares_are_not_chosen(roles: [Role]) {
  claim if roles.has(:spare) { count_chosen(roles) < roles.size }
}

internal proof fn keeps_required(before: [Role], after: [Role]) {
  require keeps_limits(before, after) and not before.has(:picked)

  claim count_chosen(after) >= count_chosen(before)
}

// A selection has as many columns as the roles that mark just those as chosen.
internal proof fn counts_chosen(roles: [Role], chosen: [Int]) {
  require is_ascending_below(chosen, roles.size)
  require every index, role in roles { role.is_chosen == chosen.has(index) }

  claim roles.count(role => role.is_chosen) == chosen.size

  if roles.last() is some(last) {
    rest = if last.is_chosen { chosen[..chosen.size - 1] } else { chosen }
    counts_chosen(roles[..roles.size - 1], rest)
  }
}
