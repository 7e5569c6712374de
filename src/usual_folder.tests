// Where the casebook is kept.
import io
import system { Disks, FakeDisk, FakeEnv }
import server/scenarios
import ./casebook { usual_path }
import ./machine {
  begin, come_back, expect_refusal, on_a_machine_with, press, quit, screen_of, usual_place,
}

// The machine comes with an empty folder called data.
fn is_working_folder_untouched() -> Bool {
  scenarios.main_host().run_function(() => {
    io.list_names(".") == ["data"] and io.list_names("data").is_empty()
  })
}

test "a casebook is begun at case 1, and quitting says where it is but not its seed"
    with scenarios {
  (setting, arguments, place) = each(
    ("HOME=/home/me", "", usual_place),
    ("XDG_DATA_HOME=/data", "", "/data/vacuum/casebook"),
    ("XDG_DATA_HOME=/data", "--casebook mine", "mine"),
  )

  on_a_machine_with([setting], () => {
    app = begin(arguments)
    expect screen_of(app).contains("Case 1:") and not screen_of(app).contains("Practice")
    quit(app)
    expect app.terminal_output().trim().ends_with("Your casebook is saved in {place}")
    expect not app.terminal_output().contains("seed")
      and scenarios.read_file_bytes(place) is not none
  })
}

test "a relative XDG_DATA_HOME counts as not set" with scenarios {
  on_a_machine_with(["XDG_DATA_HOME=data", "HOME=/home/me"], () => {
    app = begin()
    press(app, "gyn", "Case 2:")
    quit(app)
    expect app.terminal_output().trim().ends_with("Your casebook is saved in {usual_place}")
    expect is_working_folder_untouched()
    expect screen_of(come_back()).contains("Case 2:")
  })
}

test "if HOME is relative too, there's no place for a casebook" with scenarios {
  on_a_machine_with(["XDG_DATA_HOME=data", "HOME=me"], () => {
    expect_refusal("", "vacuum: there's no place for a casebook: HOME: it isn't set to a full path")
    expect is_working_folder_untouched()
  })
}

// Tries each kind of value for a variable, and returns it if it's a full path.
fn set_place(edit vars: Map<Text, Text>, name: Str) -> Text? {
  full_path = "/{name}"
  value: Text? = each(none, full_path, "", "data", ".", "../up", "~/data")
  if value is some(given) { vars[name] = given }
  if value == full_path { full_path } else { none }
}

test "the usual casebook is under the first variable that's a full path, from any folder"
    with Env = FakeEnv.new(), Fs, Disk, Disks, FileInfo, FileControl = FakeDisk.new() {
  var vars = Map<Text, Text>()
  xdg = set_place(edit vars, "XDG_DATA_HOME")
  windows = set_place(edit vars, "LOCALAPPDATA")
  home = set_place(edit vars, "HOME")
  Env.vars = vars

  wanted = xdg else windows else home.map(full => "{full}/.local/share")
  io.make_folders("/start/one")
  io.make_folders("/start/other")
  for start in ["/start/one", "/start/other"] {
    _ = Disks.enters(start)
    if wanted is some(folder) {
      expect usual_path().display() == "{folder}/vacuum/casebook"
    } else {
      expect usual_path() fails :bad_setting(_)
    }
  }

  expect io.walk("/start", _ => true).size == 2
}
