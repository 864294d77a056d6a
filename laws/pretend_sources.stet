// The sources that the laws fetch from.

part of proved

// A source whose rows are `states[n]` at its nth fetch, so anything may change between two fetches.
// Its nth answer has at most `caps[n]` rows, if it has caps. Its last state and cap last for good.
pub type Source { states: List<List<Row>>, caps: List<Count>, fetches: Size = 0 }
  claim @states.size > 0
  claim every state in @states { is_ordered(:forward, state) }

fn Source.fetch(edit self, request: Request<RowKey>) -> List<Row> {
  claim identical(@states, old @states) and identical(@caps, old @caps)
  claim is_ordered(request.direction, result)
  claim every row in result { was_in(@states, row) and request.covers(key_of(row)) }
  claim every filter: Filter {
    every key: RowKey {
      if stays(filter, @states, key) and request.covers(key) {
        has_match(filter, result, key)
          or (result.size > 0
            and (@caps.size > 0 or result.size == request.limit)
            and is_nearer(request.direction, key_of(result[result.size - 1]), key))
      }
    }
  }

  now = @fetches
  @fetches += 1
  correct_answer(request, @states[min(now, @states.size - 1)], cap_at(@caps, now))
}

// The rows of a source are `histories[source][n]` at the nth fetch from any of them, so anything
// may change between two fetches. The nth answer has at most `caps[n]` rows, if there are caps.
// Each last state, and the last cap, last for good.
pub type Sources { histories: List<History>, caps: List<Count>, fetches: Size = 0 }
  claim every history in @histories { history.size > 0 }
  claim every history in @histories {
    every state in history { is_ordered(:forward, state) }
  }

pub type History = List<List<Row>>

fn Sources.fetch(edit self, source: Size, request: Request<RowKey>) -> List<Row> {
  claim identical(@histories, old @histories) and identical(@caps, old @caps)
  claim is_ordered(request.direction, result)
    and every row in result { request.covers(key_of(row)) }
  claim is_correct(@histories, @caps.size == 0, source, request, result)

  now = @fetches
  @fetches += 1
  history = @histories[source]
  correct_answer(request, history[min(now, history.size - 1)], cap_at(@caps, now))
}

fn cap_at(caps: [Count], fetches: Size) -> Count? { caps.get(fetches) else caps.last() }

// What `select` returns is a correct answer, even with a cap on its limit: it has a row if there is
// any, and leaves out only those that are beyond its last.
fn correct_answer(request: Request<RowKey>, source: [Row], cap: Count?) -> List<Row> {
  proved require is_ordered(:forward, source)
  claim is_ordered(request.direction, result)
  claim every row in result { source.has(row) and request.covers(key_of(row)) }
  claim every row in source {
    if request.covers(key_of(row)) {
      result.has(row)
        or (result.size > 0
          and (cap is not none or result.size == request.limit)
          and is_nearer(request.direction, key_of(result[result.size - 1]), key_of(row)))
    }
  }

  Request { ..request, limit: min(request.limit, cap else request.limit) }.select(source, key_of)
}

// A source that gives these answers in turn, right or wrong, and then empty ones.
fn next_answer(answers: [List<Row>], edit fetches: Size) -> List<Row> {
  fetches += 1
  copy answers.get(fetches - 1) else []
}
