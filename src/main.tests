// Fixtures and helpers for the tests in command/, which has a file for each subject. Those run the
// real main, and the real C code, on a simulated machine.
import server/scenarios { CommandResult, run_command }

// Every target that the command accepts.
pub type AnyTarget = Target

pub const header = "name,premium,retention,limit,share\n"

pub fn offers_csv(rows: [Str]) -> Text { header + rows.map(row => "{row}\n").join("") }

// A small pool, which only Dear and Fair make safe.
pub const small_pool_options = "--reserves 1000 --target 0.001"
pub const small_flood = "rate,cost\n0.01,1000\n"
pub const three_offers = offers_csv(["Dear,50,100,900,1", "Fair,20,500,500,1", "Thin,10,995,5,1"])

// A large pool, which any of these floods exhausts. Wide covers `large_flood`, and Thin doesn't.
pub const large_pool_options = "--reserves 100000 --target 0.005"
pub const large_flood = "rate,cost\n0.01,250000\n"
pub const two_floods = "rate,cost\n0.02,150000\n0.01,400000\n"
pub const thin_and_wide = offers_csv(["Thin,1000,90000,10000,1", "Wide,5000,20000,300000,1"])

// Plays a scene on a machine that has the tool, and files named "floods" and "offers". It's for a
// test that needs other operands, or a running process.
pub fn with_files(floods: Str, offers: Str, scene: fn()) {
  scenarios.run(main, autostart: false, files: [("floods", floods), ("offers", offers)], scene)
}

// Runs the tool once, on a catalog and an offers file with these contents.
pub fn run_tool(
  options: Str,
  floods: Str = small_flood,
  offers: Str = three_offers,
) -> CommandResult {
  var run: CommandResult? = none
  with_files(floods, offers, () => { run = run_command("floods offers {options}") })
  run else panic("the scene always runs")
}

pub fn refused(message: Str) -> CommandResult {
  CommandResult { exit_code: 2, stderr: "floodpool: {message}\n" }
}
