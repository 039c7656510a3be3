// The state of the interface, and what the user can do to it. Nothing here uses a port.
import ./well { Block, Well, moved }

pub type App {
  pub readonly cursor: Well = 0,
  // The corner of the marked block that's opposite the cursor.
  pub readonly anchor: Well? = none,
  // Whether Space began the block, so that plain arrows stretch it.
  is_marking: Bool = false,
}

pub fn App.new() -> App { App {} }

// The wells that a command acts on. With no block marked, that's the cursor's well.
pub fn App.block(self) -> Block { Block.between(@anchor else @cursor, @cursor) }

pub fn App.move_cursor(edit self, rows: Int, columns: Int, stretches: Bool) {
  @anchor = if stretches or @is_marking { @anchor else @cursor } else { none }
  @cursor = moved(@cursor, rows, columns)
}

pub fn App.toggle_marking(edit self) {
  if @is_marking { return @drop_block() }
  (@anchor, @is_marking) = (@anchor else @cursor, true)
}

pub fn App.drop_block(edit self) { (@anchor, @is_marking) = (none, false) }
