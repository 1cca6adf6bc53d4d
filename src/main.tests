// The command as a whole: its table, its help, its exit codes and the example in README.md. The
// tests of each option and rule are in commands/.
import server/scenarios { start_command }
import ./commands/tool { expect_incomplete_ladder, expect_ladder, run, with_tool }

with scenarios

test "prints each size with the devices that it serves" {
  arguments = "1920x1080 -t 2160p -t 1080p -t 1280x720"
    + " -d web:mod=2 -d tv:mod=16 -d phone:max=1280x720 --slack 10"
  expect_ladder(arguments, """
    Source: 1920x1080 with 1:1 pixels, displayed as 16:9

    target       size       pixel  compromise  distortion  devices
    2160p,1080p  1920x1080  1:1    exact       none        web
    2160p,1080p  1792x1008  1:1    exact       none        web,tv
    1280x720     1280x720   1:1    exact       none        web,tv,phone

    2160p,1080p doesn't serve phone: its limits allow no size near this target

    """)
}

test "--help gives --chroma, --filters and --cut-from" {
  help = run("--help").stdout
  expect help.contains("--chroma") and help.contains("--filters") and help.contains("--cut-from")
}

const readme: Str = embed "../README.md"

test "the example in README.md prints what it shows" {
  (_, some(rest)) = readme.cut_text("$ out/ladder ") else panic("README.md has an example")
  block = rest.replace("\\\n", "").lines()
  end = block[1..].find_where(line => not line.is_empty() and not line.starts_with("    "))
    else panic("some text follows the example")
  expect_ladder(block[0], block[1..=end].map(line => line.trim_prefix("    ")).join("\n"))
}

test "exits with 1 if a target has no size" {
  arguments = "720x480 --pixel 32:27 -t 480p -t 8p -d dvd:mod=16,pixels=any"
  expect_incomplete_ladder(arguments, """
    Source: 720x480 with 32:27 pixels, displayed as 16:9

    target  size     pixel  compromise  distortion  devices
    480p    720x480  32:27  exact       none        dvd
    8p      none

    8p doesn't serve dvd: its limits allow no size near this target

    """)
}

fn is_refused(arguments: Str, message: Str) -> Bool {
  result = run(arguments)
  result.exit_code == 2 and result.stdout == "" and result.stderr.contains(message)
}

test "exits with 2 for a mistake on the command line" {
  expect is_refused("1920 -t 720p -d tv", `source "1920": expected WIDTHxHEIGHT`)
  expect is_refused("1920x1080 -d tv", "--target")
  expect is_refused("1920x1080 -t 720p", "--device")
  expect is_refused("1920x1080 -t 720p -d tv:mod=0", `--device "tv:mod=0": mod is a number`)
  expect is_refused("1920x1080 -t 720p -d tv --slack 101", "--slack")
  expect is_refused("1920x1080 -t 720p -d tv --pixel 1:1 --pixel 4:3", "given twice")
  expect is_refused("1920x1080 --protect 1900x1000+21+0 -t 720p -d tv", "protect")
  expect is_refused("1920x1080 -t 720p -d tv --chroma 411", `--chroma "411": expected 420`)
  expect is_refused("1920x1080 -t 720p -d tv --cut-from middle", "cut-from")
  expect is_refused("1920x1080 -t 720p -d tv --cut-from top --cut-from left", "given twice")
  expect is_refused("1920x1080 -t 720p -d tv --cut-from top --cut-from top", "given twice")
  expect run("--help").stdout.contains("usage")
}

test "a reader that goes away ends the tool with 141" {
  with_tool(() => {
    process = start_command("1920x1080 -t 720p -d tv")
    process.close_output()
    expect process.wait_for_exit(1m) == 141
  })
}
