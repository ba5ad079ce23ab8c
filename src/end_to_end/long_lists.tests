// Conditions that list hundreds of values.
import server/scenarios { run_command }
import ../main { with_machine }
import ../schema
import ./helpers/cells { Cell, Request, words_of }
import ./helpers/commands { ask, output_of }
import ./helpers/disk { bytes_in, copy_store }

table ListCommand | words: Str {
  query           | "query phone"
  fetch           | "fetch phone office"
  sync            | "sync phone office"
  cancel          | "cancel phone"
  follow          | "follow phone"
  unfollow        | "unfollow phone"
}

// A command, with ordinary conditions and one of two lists of serials.
data ListStep { command: ListCommand, request: Request, is_second: Bool, is_excluded: Bool }

// A serial is in a list if it's 0 (or for the second, 2) more than a multiple of 4.
fn serials(kind: schema.Kind, is_second: Bool, count: Size) -> Text {
  List.filled_by(count, i => kind.write(:number(4 * i + 2 * Int(is_second)))).join(",")
}

// Each line of the output, with just an indent for a piece.
fn outline(output: Str) -> List<Text> {
  output.lines().map(line => if line.starts_with("  ") { "  " } else { "{line}" })
}

test "long lists give the same answers as short ones, and the catalog has each just once" (
  kind: schema.Kind,
  is_key: Bool,
  steps: [ListStep; 8],
) with scenarios {
  set_time_limit(120s)
  with_machine(() => {
    serial = "serial:{kind.name}"
    first_two = if is_key { "{serial} id:number" } else { "id:number {serial}" }
    _ = output_of("create office {first_two} village:text date:date")
    lines = List.filled_by(12, i => {
      "{kind.write(:number(i))},{Cell { id: i, village: i % 5, day: 1 + i % 3 }.line()}"
    })

    _ = output_of("put office -", "serial,id,village,date\n{lines.join("")}")
    _ = output_of("clone office phone")
    for n in 0..30 { ask("village=v{n} id={n}..") }
    copy_store("phone", "short")

    for step in steps {
      sign = if step.is_excluded { "!=" } else { "=" }
      command = "{step.command.words} {words_of(step.request)} serial{sign}"
      list = serials(kind, step.is_second, 300)
      long = run_command(command + list)
      short = run_command(command.replace("phone", "short") + serials(kind, step.is_second, 3))
      expect long.exit_code == short.exit_code and long.exit_code is 0 | 3
      expect outline(long.stdout + long.stderr) == outline(short.stdout + short.stderr)

      // Two lists can make six sets, which have eight lists' items between them.
      expect bytes_in("phone") <= bytes_in("short") + 8 * 2 * list.size
    }
  })
}
