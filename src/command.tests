// Lets any module's tests try a rule through the real main. They begin `with scenarios`.
import server/scenarios { CommandResult }
import ./main

pub fn run(arguments: Str, input: Str) -> CommandResult {
  var result = CommandResult {}
  scenarios.run(main.main, autostart: false, () => {
    result = scenarios.run_command(arguments, input)
  })

  result
}
