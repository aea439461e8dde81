// The list of who sits where, in which the player lifts a child's row and puts it somewhere else.
import extra/sortable
import ./commands
import ./picture
import ./rules/stack { Tier }

live top_down = Tier.all.reversed().map(tier => picture.stack.child(tier))

pub live board = sortable.board(
  [@top_down],
  child => child,
  child => child.title,
  on.move: commands.run(:seat(value.id, Tier.all.reversed()[value.to.index])),
)

// A key or a tap lifts a row too, and then no pointer is down.
pub live is_row_lifted = @board.planned is not none
