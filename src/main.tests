// These tests run the real main on a simulated machine. They are grouped by subject.
import server/scenarios { CommandResult, read_file, run_command, write_file }
import ./endurance { Endurance }
import ./picture { Picture }
import ./study { Request }
import ./wafer { Wafer }

// Four dies of 16 blocks, which wear out quickly.
const small = "--wafer 66 --blocks-per-die 16 --pages-per-block 4 --endurance 40 --spare 40"

// Its 50 blocks have limits from 29 to 47.
const five_dies = "--wafer 75 --blocks-per-die 10 --pages-per-block 4 --spare 40 --endurance 40"

// A drive with four logical pages, and a trace that writes all of them.
const eight_blocks = "--wafer 40 --blocks-per-die 8 --pages-per-block 1 --spare 50 --variation 0"
const every_page = "w,12288,4096\nw,0,16384\nw,4096,1\n"

const picture_names: List<Text> = [
  "comparison.svg", "limits.svg", "greedy.svg", "dynamic.svg", "static.svg", "aware.svg",
]

fn with_tool(scene: fn()) { scenarios.run(main, autostart: false, scene) }

// Runs the tool with the folder `maps`. `trace` is the contents of a trace for it to replay.
fn run(arguments: Str, trace: Str? = none) -> CommandResult {
  contents = trace else return run_command("-o maps {arguments}")
  write_file("day.csv", contents)
  run_command("-o maps --trace day.csv {arguments}")
}

// Returns what's printed by a run that has to succeed, on a machine of its own.
fn output_of(arguments: Str, trace: Str? = none) -> Text {
  var ran = CommandResult {}
  with_tool(() => { ran = run(arguments, trace) })
  expect ran.exit_code == 0 and ran.stderr == ""
  ran.stdout
}

// Returns the message of a run that has to be refused, and so has to print and save nothing.
fn refusal_of(arguments: Str, trace: Str? = none) -> Text {
  var ran = CommandResult {}
  with_tool(() => {
    ran = run(arguments, trace)
    for name in picture_names { expect read_file("maps/{name}") is none }
  })

  expect ran.exit_code == 2 and ran.stdout == ""
  ran.stderr.strip_prefix("wearmap: ")?.strip_suffix(" (see --help)\n")
    else panic("a refusal names the tool and points to its help")
}

fn saved(name: Str) -> Picture {
  Picture.of(read_file("maps/{name}") else panic("the picture wasn't saved"))
}

fn words_of_row(output: Str, policy: Str) -> List<Text> {
  row = output.lines().first_where(line => line.starts_with(policy)) else panic("it has no row")
  row.words().map(word => "{word}")
}

// ---- The table ----

// Each block holds one page and survives one erase, so collecting garbage never frees a block.
// After 18 writes the 23 free blocks are down to the reserve of 5. It takes four losses to
// lower the reserve by one, so each later write loses four blocks.
test "the table dates the first and the tenth loss" with scenarios {
  one_page = "--wafer 40 --blocks-per-die 24 --pages-per-block 1 --spare 95 --hot-writes 0"
  expect output_of("{one_page} --endurance 1 --variation 0 -p greedy") == """
    1 die, 24 blocks, erase limits from 1 to 1
    1 logical page, with 0% of the writes going to 0 of them

    policy  first loss  tenth loss  writes  retired  life left  write amp  stopped at
    greedy          18          20      21       12      50.0%       1.00  tenth loss

    """
}

test "a loss that didn't happen is a dash" with scenarios {
  expect words_of_row(output_of("{small} --writes 0"), "aware")
    == ["aware", "-", "-", "0", "0", "100.0%", "-", "end", "of", "stream"]
}

test "a policy's results don't depend on which others are compared" with scenarios {
  all = output_of(small)
  some_of_them = output_of("{small} -p aware -p greedy -p aware")
  expect some_of_them.lines()[4..].map(line => line.cut(' ').0) == ["aware", "greedy"]
  expect words_of_row(some_of_them, "aware") == words_of_row(all, "aware")
  expect words_of_row(some_of_them, "greedy") == words_of_row(all, "greedy")
}

test "--writes goes on past the tenth loss, until each drive is worn out" with scenarios {
  arguments = "--wafer 100 --blocks-per-die 8 --pages-per-block 2 --spare 50 --endurance 21 "
    + "--variation 100 --hot-writes 80 --writes 1000000"
  expect output_of(arguments) == """
    12 dies, 96 blocks, erase limits from 11 to 32
    96 logical pages, with 80% of the writes going to 19 of them

    policy   first loss  tenth loss  writes  retired  life left  write amp  stopped at
    greedy          912       1,300   2,002       47      27.8%       1.31  worn out
    dynamic       1,474       1,854   2,702       47      15.4%       1.13  worn out
    static        1,240       1,392   1,968       47      12.3%       1.48  worn out
    aware         1,820       2,124   2,160       40       3.6%       1.43  worn out

    """
}

// ---- Options ----

test "the options describe the wafer and its limits" with scenarios {
  arguments = "--wafer 100 --edge 2.25 --die-width 9.5 --die-height 25 --blocks-per-die 7 "
    + "--pages-per-block 4 --endurance 30 --variation 100 --min-endurance 28 --max-endurance 36 "
    + "--wafer-seed 7 --spare 30"
  expect output_of(arguments) == """
    20 dies, 140 blocks, erase limits from 28 to 36
    392 logical pages, with 99.9% of the writes going to 78 of them

    policy   first loss  tenth loss  writes  retired  life left  write amp  stopped at
    greedy        4,464       5,556   5,557       11      72.0%       1.01  tenth loss
    dynamic       6,340       7,892   7,893       10      60.3%       1.01  tenth loss
    static       10,224      11,624  11,625       10      12.7%       1.44  tenth loss
    aware        12,660      13,356  13,357       10       3.6%       1.41  tenth loss

    """
}

test "the options describe the workload and the policies" with scenarios {
  arguments = "{five_dies} --hot-pages 33.33 --hot-writes 85.5 --workload-seed 11 --wear-gap 20 "
    + "-p static -p greedy -p static -p aware"
  expect output_of(arguments) == """
    5 dies, 50 blocks, erase limits from 29 to 47
    120 logical pages, with 85.5% of the writes going to 39 of them

    policy  first loss  tenth loss  writes  retired  life left  write amp  stopped at
    static       4,196       4,452   4,453       10      16.9%       1.42  tenth loss
    greedy       1,644       2,936   2,937       10      37.3%       1.63  tenth loss
    aware        5,024       5,084   5,085       11       4.2%       1.43  tenth loss

    """
}

test "each option changes the results" with scenarios {
  option = each(
    "--edge 9",
    "--die-width 15",
    "--die-height 15",
    "--variation 5",
    "--wafer-seed 2",
    "--hot-pages 50",
    "--hot-writes 50",
    "--workload-seed 2",
    "--wear-gap 50",
  )
  expect output_of("{small} -p static {option}") != output_of("{small} -p static")
}

test "limits stay between the minimum and the maximum" with scenarios {
  output = output_of("{small} --variation 100 --min-endurance 38 --max-endurance 43")
  expect output.starts_with("4 dies, 64 blocks, erase limits from 38 to 43\n")
}

test "the help describes a trace and the initial erases" with scenarios {
  with_tool(() => {
    help = run_command("--help").stdout
    for part in ["--trace FILE", "op,offset,length", "--page-size BYTES", "--initial-erases N"] {
      expect help.contains(part)
    }
  })
}

// ---- Traces ----

test "a trace is replayed until --writes, which may stop within a line" with scenarios {
  contents = """
    # op,offset,length
    W,8192,4096
    R,0,1000000

    W,4095,2
    W,700000,0
    W,8192,12288
    W,1000000000000000,1

    """
  expect output_of("--writes 20 -p greedy", trace: contents) == """
    57 dies, 2,052 blocks, erase limits from 654 to 1,326
    26,256 logical pages, with a trace of 7 page writes going to 6 of them

    policy  first loss  tenth loss  writes  passes  retired  life left  write amp  stopped at
    greedy           -           -      20    2.85        0     100.0%       1.00  end of stream

    """
}

test "each policy replays a trace until its tenth loss" with scenarios {
  contents = """
    W,5000000000000,163840
    W,40960,4096
    R,0,65536
    W,4294963200,8192
    W,0,4096
    W,5000000163840,102400
    W,40960,4096
    W,8192,20480
    W,0,4096
    W,4294967296,512
    W,16384,4096
    W,5000000008192,4096
    W,4294963200,4096
    Write,900000,6000

    """
  arguments = "--wafer 75 --blocks-per-die 10 --pages-per-block 4 --endurance 12 --spare 40"
  expect output_of(arguments, trace: contents) == """
    5 dies, 50 blocks, erase limits from 9 to 14
    120 logical pages, with a trace of 83 page writes going to 77 of them

    policy   first loss  tenth loss  writes  passes  retired  life left  write amp  stopped at
    greedy          820       1,044   1,045   12.59       10      55.7%       1.00  tenth loss
    dynamic       1,364       1,612   1,613   19.43       10      31.0%       1.00  tenth loss
    static          900       1,020   1,021   12.30       11      15.5%       1.90  tenth loss
    aware         1,116       1,140   1,141   13.74       10       9.4%       1.83  tenth loss

    """
}

test "a trace of one page write, with its own page size" with scenarios {
  contents = "  # one page\r\n  \r\nRead,0,99999\r\n wRITE , 20480 , 12288 "
  expect output_of("--page-size 16384 --writes 1234 -p aware -p dynamic", trace: contents) == """
    57 dies, 2,052 blocks, erase limits from 654 to 1,326
    26,256 logical pages, with a trace of 1 page write going to 1 of them

    policy   first loss  tenth loss  writes    passes  retired  life left  write amp  stopped at
    aware             -           -   1,234  1,234.00        0     100.0%       1.00  end of stream
    dynamic           -           -   1,234  1,234.00        0     100.0%       1.00  end of stream

    """
}

test "a trace may have a byte-order mark, leading zeros and a line of white space" with scenarios {
  contents = "\u{feff}W,0001024,0513\n \t\nr,0,7\nW,511,2\n"
  expect output_of("{five_dies} --page-size 512 --writes 500 -p static", trace: contents) == """
    5 dies, 50 blocks, erase limits from 29 to 47
    120 logical pages, with a trace of 4 page writes going to 4 of them

    policy  first loss  tenth loss  writes  passes  retired  life left  write amp  stopped at
    static           -           -     500  125.00        0      92.7%       1.23  end of stream

    """
}

test "a trace can write every logical page, until the drive is worn out" with scenarios {
  expect output_of("{eight_blocks} --endurance 3 --writes 1000", trace: every_page) == """
    1 die, 8 blocks, erase limits from 3 to 3
    4 logical pages, with a trace of 6 page writes going to 4 of them

    policy   first loss  tenth loss  writes  passes  retired  life left  write amp  stopped at
    greedy           11           -      14    2.33        3      41.7%       1.00  worn out
    dynamic          18           -      19    3.16        3      20.8%       1.00  worn out
    static            8           -       9    1.50        3      37.5%       1.67  worn out
    aware             8           -       9    1.50        3      37.5%       1.67  worn out

    """
}

test "with a trace, a drive needs no hot or cold pages" with scenarios {
  one_page = "--wafer 40 --blocks-per-die 4 --pages-per-block 1 --spare 75 --writes 3"
  expect refusal_of(one_page).contains("no hot page")
  expect output_of("{one_page} --page-size 1000000000", trace: "W,7,1000").lines()[1]
    == "1 logical page, with a trace of 1 page write going to 1 of them"
}

// ---- Used drives ----

test "with no initial erases, the first line doesn't mention them" with scenarios {
  expect output_of("{five_dies} --hot-writes 90 --initial-erases 0") == """
    5 dies, 50 blocks, erase limits from 29 to 47
    120 logical pages, with 90% of the writes going to 24 of them

    policy   first loss  tenth loss  writes  retired  life left  write amp  stopped at
    greedy        1,172       2,672   2,673       10      43.4%       1.62  tenth loss
    dynamic       3,944       4,356   4,357       10      17.9%       1.43  tenth loss
    static        3,600       3,984   3,985       12      14.1%       1.58  tenth loss
    aware         4,364       4,468   4,468       15       2.8%       1.59  worn out

    """
}

test "initial erases count in the life that's left, and aren't writes" with scenarios {
  expect output_of("--initial-erases 300 --writes 0 -p greedy") == """
    57 dies, 2,052 blocks, erase limits from 654 to 1,326, starting at 300 erases
    26,256 logical pages, with 99.9% of the writes going to 5,251 of them

    policy  first loss  tenth loss  writes  retired  life left  write amp  stopped at
    greedy           -           -       0        0      68.8%          -  end of stream

    """
}

test "each policy runs from a used drive until its tenth loss" with scenarios {
  expect output_of("{five_dies} --hot-writes 90 --initial-erases 15") == """
    5 dies, 50 blocks, erase limits from 29 to 47, starting at 15 erases
    120 logical pages, with 90% of the writes going to 24 of them

    policy   first loss  tenth loss  writes  retired  life left  write amp  stopped at
    greedy          832       1,580   1,581       10      28.3%       1.56  tenth loss
    dynamic       1,788       2,396   2,397       10      15.7%       1.43  tenth loss
    static        1,812       2,128   2,129       10      15.6%       1.56  tenth loss
    aware         2,536       2,640   2,641       12       2.8%       1.60  tenth loss

    """
}

test "aware sees a weaker block as more worn from the start" with scenarios {
  arguments = "--endurance 3000 --initial-erases 1200 --writes 20000 -p static -p aware"
  expect output_of(arguments) == """
    57 dies, 2,052 blocks, erase limits from 1,960 to 3,979, starting at 1,200 erases
    26,256 logical pages, with 99.9% of the writes going to 5,251 of them

    policy  first loss  tenth loss  writes  retired  life left  write amp  stopped at
    static           -           -  20,000        0      58.3%       1.17  end of stream
    aware            -           -  20,000        0      58.3%       1.87  end of stream

    """
}

test "a trace is replayed on a drive that has had one erase" with scenarios {
  arguments = "{eight_blocks} --endurance 3 --writes 1000 --initial-erases 1"
  expect output_of(arguments, trace: every_page) == """
    1 die, 8 blocks, erase limits from 3 to 3, starting at 1 erase
    4 logical pages, with a trace of 6 page writes going to 4 of them

    policy   first loss  tenth loss  writes  passes  retired  life left  write amp  stopped at
    greedy            6           -       9    1.50        3      29.2%       1.00  worn out
    dynamic           9           -      11    1.83        3      20.8%       1.00  worn out
    static            4           -       7    1.16        3      20.8%       1.57  worn out
    aware             4           -       7    1.16        3      20.8%       1.57  worn out

    """
}

test "the initial erases may be one less than the endurance" with scenarios {
  arguments = "{eight_blocks} --endurance 3 --writes 1000 --initial-erases 2 -p dynamic"
  expect output_of(arguments, trace: every_page) == """
    1 die, 8 blocks, erase limits from 3 to 3, starting at 2 erases
    4 logical pages, with a trace of 6 page writes going to 4 of them

    policy   first loss  tenth loss  writes  passes  retired  life left  write amp  stopped at
    dynamic           2           -       3    0.50        3      20.8%       1.00  worn out

    """
}

// ---- Blocks that start retired ----

test "one block that started retired isn't the first loss" with scenarios {
  expect output_of("--initial-erases 654 -p dynamic") == """
    57 dies, 2,052 blocks, erase limits from 654 to 1,326, starting at 654 erases with 1 block retired
    26,256 logical pages, with 99.9% of the writes going to 5,251 of them

    policy   first loss  tenth loss   writes  retired  life left  write amp  stopped at
    dynamic     106,112     440,128  440,129       11      30.1%       1.27  tenth loss

    """
}

test "a well-used drive is compared by the blocks that each replay loses" with scenarios {
  expect output_of("--initial-erases 800") == """
    57 dies, 2,052 blocks, erase limits from 654 to 1,326, starting at 800 erases with 303 blocks retired
    26,256 logical pages, with 99.9% of the writes going to 5,251 of them

    policy   first loss  tenth loss  writes  retired  life left  write amp  stopped at
    greedy        4,448      54,848  54,849      313      17.0%       2.48  tenth loss
    dynamic       4,352      42,944  42,945      313      17.1%       2.48  tenth loss
    static        4,352      42,944  42,945      313      17.1%       2.48  tenth loss
    aware         5,104      51,888  51,889      313      16.7%       4.29  tenth loss

    """
}

test "the retired column also counts the blocks that started retired" with scenarios {
  expect output_of("{five_dies} --hot-writes 90 --initial-erases 29") == """
    5 dies, 50 blocks, erase limits from 29 to 47, starting at 29 erases with 2 blocks retired
    120 logical pages, with 90% of the writes going to 24 of them

    policy   first loss  tenth loss  writes  retired  life left  write amp  stopped at
    greedy          144         496     497       14      13.6%       1.54  tenth loss
    dynamic         148         752     753       12       8.8%       1.50  tenth loss
    static          148         436     437       13      13.9%       1.66  tenth loss
    aware           460         896     897       12       3.6%       1.63  tenth loss

    """
}

test "ten blocks that started retired are no loss, with a trace and --writes" with scenarios {
  contents = "# op,offset,length\r\nW,12288,4096\r\n# afternoon\r\nW,0,16384\r\nW,4096,1\r\n"
  arguments = "{five_dies} --initial-erases 32 --writes 300 -p greedy -p aware"
  expect output_of(arguments, trace: contents) == """
    5 dies, 50 blocks, erase limits from 29 to 47, starting at 32 erases with 10 blocks retired
    120 logical pages, with a trace of 6 page writes going to 4 of them

    policy  first loss  tenth loss  writes  passes  retired  life left  write amp  stopped at
    greedy         128           -     288   48.00       19      12.2%       1.07  worn out
    aware            -           -     300   50.00       10      11.7%       1.26  end of stream

    """
}

test "a drive that starts worn out has no loss" with scenarios {
  expect output_of("--initial-erases 837 -p dynamic") == """
    57 dies, 2,052 blocks, erase limits from 654 to 1,326, starting at 837 erases with 410 blocks retired
    26,256 logical pages, with 99.9% of the writes going to 5,251 of them

    policy   first loss  tenth loss  writes  retired  life left  write amp  stopped at
    dynamic           -           -       0      410      14.3%          -  worn out

    """
}

// ---- Saved pictures ----

test "it prints the study's table, and saves each of its figures under its own name"
    with scenarios {
  request = Request {
    layout: Wafer { diameter: 66, edge: 3, die_width: 20, die_height: 15, blocks_per_die: 16 },
    rating: Endurance { nominal: 40, minimum: 20, maximum: 80, variation: 100 },
    wafer_seed: 1,
    pages_per_block: 4,
    spare: 40,
    initial_erases: 0,
    demand: :mixed(hot_pages: 20, hot_writes: 99.9, seed: 1),
    length: none,
    policies: [:greedy, :dynamic, :static, :aware],
    gap: 5,
  }

  results = request.run()
  expected = figures.all(results)
  expect expected.map(figure => figure.file_name) == picture_names

  with_tool(() => {
    write_file("maps/static.svg", "a map from an earlier run")
    write_file("maps/notes.txt", "keep me")
    expect run("{small} --die-height 15 --variation 100")
      == CommandResult { stdout: report.text(results) }
    for figure in expected {
      expect read_file("maps/{figure.file_name}") == figure.svg.xml()
    }

    expect read_file("maps/notes.txt") == "keep me"
  })
}

test "each policy that's compared gets a map, which agrees with the table" with scenarios {
  with_tool(() => {
    row = words_of_row(run("{small} -p static").stdout, "static")
    expect saved("static.svg")
      .subtitles()[0]
      .starts_with(
        "{row[5]} left after {row[3]} writes · first loss: {row[1]} · tenth loss: {row[2]}"
      )
    expect read_file("maps/greedy.svg") is none
  })
}

test "initial erases count in a map's colors, labels and tooltips" with scenarios {
  with_tool(() => {
    arguments = "{eight_blocks} --endurance 4 --hot-pages 50 --writes 0 --initial-erases 2"
    expect run(arguments).exit_code == 0

    map = saved("greedy.svg").map()
    expect map.fills() == List.filled<Text>(8, "#21918c")  // half worn
    expect map.labels() == ["50%"]
      and map.tooltips()[0].starts_with("Die 1: 50.0% of its life left")
  })
}

test "a used drive's map dates the replay's own losses, and shows every retired block"
    with scenarios {
  with_tool(() => {
    expect run("{five_dies} --hot-writes 90 --initial-erases 29").exit_code == 0

    shown = saved("greedy.svg")
    expect shown.subtitles()[0]
      .starts_with("13.6% left after 497 writes · first loss: 144 · tenth loss: 496 ·")
    expect shown.root.all(`rect fill="#ff3b30"`).size == 14 + 1  // The legend has one too.
  })
}

test "maps from two runs in one folder each say which drive they show" with scenarios {
  with_tool(() => {
    unworn = run(small).stdout
    used = run("{small} --initial-erases 12 --hot-writes 90 -p aware").stdout
    for (name, printed) in [("greedy", unworn), ("aware", used)] {
      for line in printed.lines()[..2] { expect saved("{name}.svg").subtitles().has(line) }
    }
  })
}

test "if the maps can't be saved, it says so, and still prints the table" with scenarios {
  with_tool(() => {
    write_file("maps", "not a folder")
    failed = run(small)
    expect failed.exit_code == 3 and failed.stderr.contains("maps")
    expect failed.stdout.contains("tenth loss")
  })
}

test "a file that has the folder's name is left as it was" with scenarios {
  with_tool(() => {
    write_file("maps", "not a folder\n")
    failed = run("{five_dies} --writes 100 -p dynamic")
    expect failed.exit_code == 3 and failed.stderr.contains("maps")
    expect failed.stdout == """
      5 dies, 50 blocks, erase limits from 29 to 47
      120 logical pages, with 99.9% of the writes going to 24 of them

      policy   first loss  tenth loss  writes  retired  life left  write amp  stopped at
      dynamic           -           -     100        0      99.5%       1.00  end of stream

      """
    expect read_file("maps") == "not a folder\n"
  })
}

// ---- Refusals ----

test "an option that's out of its range is refused" with scenarios {
  expect refusal_of("--die-width 0") == "--die-width must be more than 0"
  expect refusal_of("--endurance 0") == "--endurance must be 1 to 1000000000"
  expect refusal_of("-p best") == "--policy has to be one of greedy, dynamic, static, aware"
  for size in [0, 1_000_000_001] {
    expect refusal_of("--page-size {size}", trace: every_page)
      == "--page-size must be 1 to 1000000000"
  }
}

test "options that contradict each other are refused" with scenarios {
  expect refusal_of("--min-endurance 1001") == "--min-endurance is above --endurance"
  expect refusal_of("--max-endurance 999") == "--max-endurance is below --endurance"
  expect refusal_of("--page-size 4096") == "--page-size needs --trace"
  for (name, value) in [("--hot-pages", "20"), ("--hot-writes", "99.9"), ("--workload-seed", "1")] {
    expect refusal_of("{name} {value}", trace: every_page) == "{name} can't be used with --trace"
  }
}

test "a wafer with no die, or with too many pages, is refused" with scenarios {
  for arguments in ["--wafer 30", "--edge 100"] {
    expect refusal_of(arguments) == "no whole die fits on the wafer"
  }

  expect refusal_of("--wafer 10000 --die-width 0.1 --die-height 0.1 --blocks-per-die 1000000000")
    == "the wafer has more than 4,294,967,295 pages, which is too many to simulate"
}

test "a drive with too few spare blocks, or with nothing else, is refused" with scenarios {
  too_few = "a drive needs at least 3 spare blocks, so raise --spare or add blocks"
  expect refusal_of("--spare 0.09") == too_few
  expect refusal_of("--spare 0.09", trace: every_page) == too_few
  expect refusal_of("--wafer 40 --blocks-per-die 10 --spare 20") == too_few
  expect refusal_of("--spare 100") == "no block is left for data, so lower --spare or add blocks"
}

test "writes for hot or cold pages are refused if there are none" with scenarios {
  expect refusal_of("--hot-pages 0") == "there are hot writes but no hot page, so raise --hot-pages"
  expect refusal_of("--hot-pages 100")
    == "there are cold writes but no cold page, so lower --hot-pages"
}

test "initial erases that aren't a whole number below the endurance are refused" with scenarios {
  value = each("1000", "2.5", "-1", "many", "1e2", "99999999999999999999", "40 --endurance 40")
  expect refusal_of("--variation 0 --initial-erases {value}").contains("--initial-erases")
}

// 837 leaves just enough blocks for the data.
test "initial erases that retire too many blocks are refused" with scenarios {
  expect refusal_of("--initial-erases {each(838, 999)}")
    == "too few blocks survive to hold the data, so lower --initial-erases or raise --spare"
}

test "a trace that's missing, writes nothing or writes too much is refused" with scenarios {
  expect refusal_of("--trace night.csv", trace: every_page)
    == `the trace can't be read: "night.csv": no such file or folder`
  expect refusal_of("", trace: "R,0,4096\nW,4100,0\n") == "the trace writes no page"
  expect refusal_of("--writes 0", trace: "") == "the trace writes no page"
  expect refusal_of("", trace: "W,0,1000000000000000\nW,4096,4096\n")
    == "the trace writes 244,140,625,000 distinct pages, but the drive has only 26,256 logical pages"
}

test "a malformed line is refused by its number, even if no write would reach it" with scenarios {
  (line, flaw) = each(
    ("W,4096", "expected op,offset,length"),
    ("X,4096,1", "the op has to be W, Write, R or Read"),
    ("W,-1,4096", "the offset has to be plain digits, from 0 to 10^15"),
    ("R,4096,-1", "the length has to be plain digits, from 0 to 10^15"),
  )
  expect refusal_of("--writes 1", trace: "# a trace\nW,0,4096\n\n{line}\nW,8192\n")
    == "line 4 of the trace: {flaw}"
}

test "a comment that holds a CR is refused, since writes may follow it" with scenarios {
  (contents, number) = each(
    ("W,0,4096\n# h\rW,4096,4096\rW,8192,4096\r", 2),
    ("# op,offset,length\rW,0,4096\nW,4096,4096\n", 1),
  )
  expect refusal_of("--writes 10", trace: contents)
    == "line {number} of the trace: a comment can't hold a CR, so end each line with LF or CRLF"
}
