// Stands in for ssh. As that does, it joins the words after the destination and gives them to a
// shell.

import io
import ./shells { Shell }

// Returns shell text that defines it as a function, which nested shells don't inherit. `on_arrival`
// runs before the remote line, with the destination in $host, and has to succeed.
pub fn as_function(on_arrival: Str = "true") -> Text { "ssh() ( {body(on_arrival)} )\n" }

// Saves it as a program in `folder`, for every layer to find once that's on the PATH.
pub fn install(folder: Path) {
  io.save("{folder}/ssh", "#!/bin/sh\n{body("true")}\n")
  Shell { program: "sh" }.expect_output("chmod +x ssh", folder, "")
}

fn body(on_arrival: Str) -> Text {
  `while [ "$1" != -- ]; do shift; done; host=$2; shift 2; ` + on_arrival + ` && exec sh -c "$*"`
}
