// The page that shows where each level stands.
import extra/term_ui as ui
import extra/tui { Style }
import ./attempt { Attempt }
import ./levels { levels }
import ./progress { Progress }
import ./star_text { shown_stars, shown_total }

// A row for each level, two borders, the columns' names, the total and the line of keys below.
pub const rows = levels.size + 5

pub fn page(progress: Progress, selected: Size) {
  ui.panel("Levels", padding: (1, 0), () => {
    ui.label(columns(" ", "", "Title", "Crystal", "Stars", "Deal", "Attempt"), style: Style {
      dim: true,
    })

    for index, level in levels {
      attempt = progress.attempts[index]
      row = columns(
        if index == selected { "▶" } else { " " },
        "{index + 1}",
        level.title,
        level.target.name,
        shown_stars(progress.stars[index]),
        "deal {attempt?.deal_number else 1}",
        standing(attempt),
      )

      ui.label(row, style: Style { reverse: index == selected })
    }

    ui.label(shown_total(progress.stars), style: Style { color: :yellow }, align: :right)
  })
}

fn columns(
  pointer: Str,
  number: Str,
  title: Str,
  crystal: Str,
  stars: Str,
  deal: Str,
  standing: Str,
) -> Text {
  "{pointer} {number.pad_start(2)}  {title.pad_end(17)}{crystal.pad_end(9)}{stars.pad_end(7)}"
    + "{deal.pad_end(11)}  {standing}"
}

fn standing(slot: Attempt?) -> Text {
  attempt = slot else return "not started"
  state = if attempt.moves.is_empty() {
    "not started"
  } else if attempt.game().is_solved() {
    "solved"
  } else {
    attempt.moves.size.with_noun("move", "moves")
  }

  if attempt.is_hinted { "{state}, hinted" } else { state }
}
