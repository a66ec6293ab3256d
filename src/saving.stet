// Saves each write as one change to the store, and decides what it may do when memory or the disk
// is full. memory.stet and disk.stet say how each of those is rationed.
import semaphore { with_permit }
import server/rules
import ./clock { desk_time }
import ./commands
import ./disk
import ./memory { Spare }
import ./protocol { Command }
import ./replies { refusal, Reply }
import ./state { database, State }

pub data Needs {
  room: Bool = false,          // It could add data, so it's refused when memory is full.
  spare_memory: Bool = false,  // It works out a page, or mustn't be killed, so it holds the spare.
  reserve: Bool = false,       // It has to work however full the store is, so may use its reserve.
  disk_check: Bool = false,    // It could use up the reserve, so it waits for any check that's due.
}

pub const purge_needs = Needs { spare_memory: true, reserve: true, disk_check: true }

// Publishing only moves a layout, and there's never more than one breaking story, so neither needs
// room.
fn needs_of(command: Command, editor: Str) -> Needs {
  match command {
    :withdraw(_) | :lift_breaking => Needs { spare_memory: true, reserve: true }
    :start_breaking(_) => Needs { spare_memory: true }
    :lift_and_pin(_, _) => Needs { room: true, spare_memory: true }
    :publish(_) => Needs { disk_check: true }
    :file(_, _, _) | :edit_draft(:set_section(_, _) | :pin(_, _, _)) | :merge(_) => Needs {
      room: true,
    }
    :amend(_, headline, details) => Needs {
      room: headline is not none or details.topics is not none,
    }
    :open_draft => Needs { room: not database.state().drafts.has(editor) }
    :edit_draft(:drop_section(_) | :unpin(_)) | :discard_draft => Needs {}
  }
}

pub fn run_command(command: Command, editor: Str) -> Reply {
  save(needs_of(command, editor), state => commands.run(edit state, command, editor, desk_time()))
}

// Returns what `change` does, once that's safely on disk. If it fails, nothing is saved.
pub fn save<T: Copy + Owned, E: Copy + Owned>(
  needs: Needs,
  change: fn(edit State) -> T fails E,
) -> T {
  if needs.room and not memory.has_room() {
    fail refusal(:full, "the desk's memory is full, so PURGE some stories")
  }

  loop {
    attempt = if needs.spare_memory {
      with_permit(Spare, () => try_save(needs, change))
    } else {
      try_save(needs, change)
    }

    if attempt is some(saved) { return saved }
    disk.check()
  }
}

// Returns none if the disk has to be checked first.
fn try_save<T: Copy + Owned, E: Copy + Owned>(
  needs: Needs,
  change: fn(edit State) -> T fails E,
) -> T? {
  database.change(rules.no_caller(), (state, tx) => {
    if needs.disk_check and disk.is_check_due(state) { return none }
    if needs.reserve { tx.allow_when_full() }
    some(change(edit state))
  })
}
