// What one resident has said in one survey.
import ./patch { Patch }
import ./plan { PlaceName, Plan }

// Only a patch counts as an answer. `unknown` says that they don't know the name.
pub type Reply = drawn(Patch) | unknown

// It has room for only one reply to each name.
pub type Replies = Map<PlaceName, Reply>

pub data Sheet { replies: Replies = Map() }

pub fn Sheet.fits(self, asked: Plan) -> Bool {
  // The rules and the code both call this, so only this claim would notice a mistake in it.
  claim result == every name, reply in @replies { is_fit(name, reply, asked) }

  @replies.all(
    (name, reply) => asked.names.has(name) and match reply {
      :drawn(squares) => squares.all(square => asked.grid.has(square))
      :unknown => true
    }
  )
}

// Whether the reply is for one of the plan's names, and on its grid.
pub spec fn is_fit(name: PlaceName, reply: Reply, asked: Plan) -> Bool {
  asked.names.has(name)
    and if reply is :drawn(squares) {
      every square in squares {
        square.column < asked.grid.columns and square.row < asked.grid.rows
      }
    }
}
