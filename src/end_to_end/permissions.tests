// Who may use FOLDER. The simulated disk has no access lists, so test/permissions.py covers those.

import file_details
import io
import sim
import server/scenarios { main_host, run_command }
import ./game_folder {
  PausedRuns, contents_of, expect_refusal, kept, overwrite_game, overwrite_pausing, reset_game,
  updates, with_game,
}

fn access_to_game() -> (Int, Int, Int) {
  details = file_details.metadata("game", follow: false) else panic("game is missing")
  (details.user, details.group, details.mode)
}

test "FOLDER keeps its mode and its group" with scenarios {
  with_game(() => {
    io.make_folders("empty")
    (out, mode, group) = each(("game --overwrite", 0o2775, 0), ("empty", 0o750, 60))
    folder = out.cut(' ').0
    file_details.chown("./{folder}", none, group)
    file_details.chmod("./{folder}", mode)
    expect run_command("{each(updates)} -o {out}").exit_code == 0
    details = file_details.metadata("./{folder}", follow: false) else panic("it's there")
    expect (details.mode, details.group) == (mode, group)
  })
}

data AccessPlan { mode: Mode, group: u8, parent_sets_group: Bool, is_empty: Bool }
type Mode = Int where 0 <= it <= 0o7777

test "at no moment does a run change who may use FOLDER" (plan: AccessPlan, operation: u8)
    with scenarios {
  with_game(() => {
    if plan.is_empty { reset_game([]) }
    if plan.parent_sets_group {
      file_details.set_metadata(io.Folder.open_to_edit("."), mode: 0o2775, group: 9)
    }

    file_details.chown("game", none, Int(plan.group))
    file_details.chmod("game", plan.mode | 0o700)
    before = access_to_game()
    _ = overwrite_pausing(Int(operation) + 1, process => sim.kill(process))
    expect access_to_game() == before
    expect run_command(overwrite_game).exit_code == 0
    expect access_to_game() == before
  })
}

test "FOLDER is left as it was if its permissions can't be kept" with scenarios {
  with_game(() => {
    is_empty = each(false, true)
    if is_empty { reset_game([]) }
    why = match each(0..3) {
      0 => {
        file_details.chown("game", 7, none)
        "it belongs to another user"
      }
      1 => {
        file_details.chmod("game", 0o555)
        "it's write-protected"
      }
      else => {
        main_host().edit_disk((edit disk) => disk.fixed_mode = 0o777)
        "its mode can't be kept"
      }
    }

    before = access_to_game()
    expect_refusal("{each(updates)} -o game {if is_empty { "" } else { "--overwrite" }}", kept(why))
    expect access_to_game() == before
  })
}

test "a change of FOLDER's mode during an overwrite isn't undone" with scenarios {
  with_game(() => {
    var runs = PausedRuns(contents_of("game"))
    while runs.next((_, _) => file_details.chmod("game", 0o700)) is not none {
      expect access_to_game().2 == 0o700
    }
  })
}
