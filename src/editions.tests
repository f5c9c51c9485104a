// Two editions of a history, for the tests in which one replaces the other.
import sim
import server/scenarios { CommandResult, run_command }
import ./main

pub const first_edition = "site | Dale | 1600-1700\nparish | Ash | Upton\n"
pub const second_edition = "site | Dale | 1600-1700\nparish | Ash | Newton\n"

// Runs a test's commands on a machine where the first edition has been built.
pub fn with_site(scene: fn()) {
  main.with_machine([("first", first_edition), ("second", second_edition)], () => {
    expect run_command("first site") == CommandResult {
      stdout: "Wrote pages for 1 village and 1 parish to site\n",
      stderr: "first: warning: no volume is listed for Ash\n",
    }

    scene()
  })
}

// What becomes of a build that a test has paused.
pub type Fate = goes_on | killed | loses_power

pub fn Fate.befall(self, caller: Int) {
  match self {
    :goes_on => {}
    :killed => sim.kill(caller)
    :loses_power => scenarios.power_loss()
  }
}

// A build of either edition makes fewer file operations than this.
pub const most_operations = 300
