// Plays a logger that changes the folder in the middle of a call.

import sim

// Runs `call` once for each of its file operations, after `set_up`, and has `change` happen just
// before that operation.
pub fn interrupt_everywhere(set_up: fn(), call: concurrent fn(), change: concurrent fn()) {
  var operation = 1
  loop {
    set_up()
    (code, changed) = sim.pause_at_file_operation(
      operation,
      1m,
      () => sim.process(() => {
        call()
        0
      }),
      _ => change(),
    )

    expect code == 0
    if changed is none { break }
    operation += 1
  }

  expect operation > 1
}
