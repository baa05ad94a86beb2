// The layout that all of the screens share.
import extra/term_ui as ui
import extra/tui { Run, Style }
import ./chart { Chart }
import ./palette { Hesitation }
import ./scene { Scene }

pub data Page {
  heading: Text,
  caption: Text,  // a line above the park
  scene: Scene,
  chart: Chart,              // beside it, if there's room
  story: List<Text>,         // a few sentences below it
  keys: List<(Text, Text)>,  // each key, and what it does
}

const story_rows = 3

// The story, and a row each for the heading, the caption, the legend and the keys.
const text_rows = story_rows + 4
const min_rows = scene.min_rows + text_rows

const plain = Style { color: palette.ink, background: palette.night }
const faint = Style { ..plain, color: palette.faint }
const strong = Style { ..plain, bold: true }

pub fn Page.show(self, seed: Int) {
  ui.with_size((columns, rows) => ui.column(width: :fill, height: :fill, style: plain, () => {
    if columns < scene.min_columns or rows < min_rows {
      return ui.text("The park needs {scene.min_columns} columns and {min_rows} rows. q quits.")
    }

    ui.row(gap: 2, () => {
      ui.label(@heading, style: strong, width: :fill)
      if columns >= 80 {
        ui.label("Follow Whoever You Can See · park {seed}", style: faint)
      }

      ui.label("? help")
    })

    ui.label(@caption)
    ui.row(height: :fill, () => {
      ui.canvas((edit frame) => @scene.draw(edit frame))
      if columns >= scene.min_columns + chart.width and rows >= chart.min_rows + text_rows {
        ui.canvas(width: :fixed(chart.width), (edit frame) => @chart.draw(edit frame))
      }
    })

    legend()
    ui.column(height: :fixed(story_rows), () => ui.text(@story.join("\n")))
    key_line(@keys + [("q", "quit")])
  }))
}

fn legend() {
  var runs = List<Run>()
  for level in Hesitation.all {
    runs.push(Run { text: "■ {level.title}  ", style: Style { ..plain, color: level.color } })
  }

  runs.push(Run { text: "■ ! mistake", style: Style { ..plain, color: palette.mistake } })
  ui.styled_text(runs, wraps: false)
}

fn key_line(keys: [(Text, Text)]) {
  var runs = List<Run>()
  for (key, action) in keys {
    runs.push(Run { text: key, style: strong })
    runs.push(Run { text: " {action}  ", style: faint })
  }

  ui.styled_text(runs, wraps: false)
}
