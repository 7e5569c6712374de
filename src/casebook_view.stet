// The list of closed cases.
import extra/term_ui as ui
import ./level { Level }
import ./look { muted, run, strong }
import ./puzzle { ClosedCase }

// This is all of the screen but its title and a line of keys.
const panel_height = 22

pub fn panel(cases: [ClosedCase]) {
  total = cases.sum(closed => Int(closed.stars))
  title = "Casebook: {total.with_noun("star", "stars")} in all"
  ui.panel(title, height: :fixed(panel_height), () => {
    if cases.is_empty() {
      return ui.label(" You haven't closed a case yet.", style: muted)
    }

    ui.label("{case_cells("Case", "Title")}Stars{count_cells("Tests", "Hints")}", style: strong)
    newest_first = cases.reversed()
    ui.scroll_list("cases", newest_first.size, at => case_line(newest_first[at]))
  })
}

fn case_line(closed: ClosedCase) {
  ui.styled_text(
    [
      run(case_cells("{closed.number}", Level.of_case(closed.number).title)),
      look.star_run(closed.stars),
      run("  {count_cells("{closed.tests}", "{closed.hints}")}"),
    ],
    wraps: false,
  )
}

fn case_cells(number: Str, title: Str) -> Text { "{number.pad_start(11)}  {title.pad_end(24)}" }

fn count_cells(tests: Str, hints: Str) -> Text { tests.pad_start(10) + hints.pad_start(10) }
