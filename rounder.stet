// Rounds weights to a request's decimals, and within its limit.

import ./decimals { Decimals, is_rounded, nearest, nearest_within }
import ./request { Request }
import ./roles { Role }
import ./rules
import ./selection { Selection }
import ./tables { Table }

// A request that has decimals, with its table and the roles that the columns start with.
internal type Rounder {
  internal readonly readings: read Table,
  internal readonly request: read Request,
  internal readonly roles: [Role],
  internal readonly decimals: Decimals,
}
  claim rules.is_asked(@readings, @request, @roles) and @request.decimals == @decimals

// Returns none if the request has no decimals.
internal fn Rounder.of(readings: Table, request: Request, roles: [Role]) -> Rounder? {
  proved require rules.is_asked(readings, request, roles)

  claim never panics
  claim if result is some(rounder) {
    identical(rounder.readings, readings)
      and identical(rounder.request, request)
      and rounder.roles == roles
  } else {
    request.decimals is none
  }

  Rounder { readings, request, roles, decimals: try request.decimals }
}

// Returns the same choice with its weights rounded, and the errors that they have then.
internal fn Rounder.round_selection(self, exact: Selection) -> Selection {
  require exact.total == @roles.size

  claim never panics
  claim result.total == exact.total and result.chosen == exact.chosen
  claim result.is_measured_on(@readings) and @can_type(result)
  claim every column in result.omitted {
    every before in exact.omitted {
      before.index != column.index
        or @are_nearest(column.index, exact.chosen, column.weights, before.weights)
    }
  }

  var weights = List.filled(exact.total, List<F64>())
  for column in exact.omitted {
    weights[column.index] = @round_weights(column.index, exact.chosen, column.weights)
  }

  Selection.measure(@readings, exact.chosen, weights)
}

// Rounds one column's weights on these sources.
internal fn Rounder.round_weights(self, index: Int, sources: [Int], exact: [F64]) -> List<F64> {
  require exact.size == sources.size

  claim @are_typable(index, sources, result) and @are_nearest(index, sources, result, exact)

  List.filled_by(exact.size, at => {
    if @is_limited(index, sources[at]) {
      nearest_within(exact[at], @decimals, @request.max_weight)
    } else {
      nearest(exact[at], @decimals)
    }
  })
}

// Says whether a column's weight on a source is held to the request's limit.
internal fn Rounder.is_limited(self, index: Int, source: Int) -> Bool {
  @roles[index] is not :barred and @roles[source] is not :required
}

internal spec fn Rounder.can_type(self, found: Selection) -> Bool {
  every column in found.omitted { @are_typable(column.index, found.chosen, column.weights) }
}

// A column has a rounded weight on each source, and none is over a limit that it's held to.
internal spec fn Rounder.are_typable(self, index: Int, sources: [Int], weights: [F64]) -> Bool {
  weights.size == sources.size and every at, weight in weights {
    is_rounded(weight, @decimals)
      and (@roles.get(index) is some(:barred)
        or @roles.get(sources[at]) is some(:required)
        or weight.abs() <= @request.max_weight)
  }
}

// Each weight is the nearest to the unrounded one, unless that's over a limit that it's held to.
internal spec fn Rounder.are_nearest(
  self,
  index: Int,
  sources: [Int],
  weights: [F64],
  exact: [F64],
) -> Bool {
  weights.size == exact.size and weights.size == sources.size and every at, weight in weights {
    near = nearest(exact[at], @decimals)
    identical(weight, near)
      or (@roles.get(index) is not some(:barred)
        and @roles.get(sources[at]) is not some(:required)
        and not (near.abs() <= @request.max_weight))
  }
}
