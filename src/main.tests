// These tests run the whole command, on a simulated machine. Those that call just one of its
// modules are beside that module.
import server/scenarios { CommandResult, main_host, read_file_bytes, run_command, write_file }
import ./saved

fn with_tool(scene: fn()) {
  scenarios.run(main, autostart: false, files: [("taken", "")], scene)
}

fn disk_changes() -> Int { main_host().edit_disk(disk => disk.changes_tried) }

const quickly = "--effort 1 --gang 2 --frames 3 --directions 1 --scale 8"
const cleanly = "--gang 1 --effort 1 --frames 3 --directions 1 --scale 8 --clean"

// The command line

test "--help lists --clean" with scenarios {
  with_tool(() => { expect run_command("--help").stdout.contains("--clean") })
}

test "a wrong command line exits with 2, and a folder that can't be made with 3" with scenarios {
  with_tool(() => {
    expect run_command("--help").stdout.contains("usage")
    expect run_command("").exit_code == 2
    expect run_command("night --gang 0").exit_code == 2
    expect run_command("night --gang 1 --silhouette a --silhouette b").exit_code == 2
    expect run_command("taken").exit_code == 3
  })
}

test "two frames are too few" with scenarios {
  set_time_limit(120s)
  with_tool(() => {
    before = disk_changes()
    run = run_command("out --gang 1 --effort 1 --frames 2 --directions 1 --scale 8")
    expect run.exit_code == 2 and run.stdout == "" and run.stderr.contains("frames")
    expect disk_changes() == before
    expect run_command("--help").stdout.contains("columns in a sprite sheet (3 to 24)")
  })
}

test "a time outside the night, or a ninth one, exits with 2 and saves nothing" with scenarios {
  nine = List.filled_by(9, i => "00:{(5 * i).zero_pad(2)}").join(" --wall ")
  with_tool(() => {
    before = disk_changes()
    for times in ["03:00", "00:30 --wall 00:60", "0:30", "never", "", nine] {
      run = run_command(
        "out --gang 1 --effort 2 --frames 3 --directions 1 --scale 8 --wall {times}"
      )
      expect run.exit_code == 2 and run.stdout == "" and run.stderr.contains("wall")
    }

    expect disk_changes() == before
  })
}

// Supplied silhouettes

test "the rivals attempt a silhouette that's supplied" with scenarios {
  set_time_limit(120s)
  with_tool(() => {
    flag_pole = "####\n####\n#\n#\n#\n#\n#\n"
    write_file("flag_pole.txt", flag_pole)
    run = run_command("night --silhouette flag_pole.txt {quickly}")
    expect run.exit_code == 0 and run.stderr == ""
    expect run.stdout.lines().map(line => line.first_bytes(3)) == ["1. ", "2. "]
    expect run.stdout.count(": flag pole, ") == 2
    expect read_file_bytes("night/sprites/sheets.json")?.utf8_lossy().count(".ppm") == 2 * 7
    expect read_file_bytes("night/results.ppm") is some(sheet) and sheet.starts_with("P6\n")
    saved.check_guides(name => read_file_bytes("night/sprites/{name}"))

    // The winner's sheet is the one that the options ask for.
    cast = contest.hold(gang.gather(1, 2), [Thing("flag pole", flag_pole)], 1, 1)
    sprint = sprites.sheet(cast[0], :sprint, Layout { frames: 3, directions: 1, scale: 8 })
    expect read_file_bytes("night/sprites/{sprint.guide.file}") == sprint.picture.to_ppm()
  })
}

test "the rival who lasts longer is printed first, though they entered second" with scenarios {
  set_time_limit(120s)
  with_tool(() => {
    write_file("floor.txt", "#".repeat(28))
    write_file("post.txt", "#\n#\n#\n#\n#\n")
    lines =
      run_command("night --silhouette floor.txt --silhouette post.txt {quickly}").stdout.lines()
    rivals = gang.gather(1, 2)
    expect lines.size == 2
    expect lines[0].starts_with("1. {rivals[1].title()}: post, ")
    expect lines[1].starts_with("2. {rivals[0].title()}: floor, ")
    expect lines[1].ends_with(", caught at 00:00") and not lines[0].ends_with("00:00")
  })
}

test "a bad silhouette is explained" with scenarios {
  with_tool(() => {
    expect run_command("night --silhouette taken") == CommandResult {
      exit_code: 1,
      stderr: "shadows: taken: the silhouette has nothing dark in it\n",
    }

    expect run_command("night --silhouette lost")
      == CommandResult { exit_code: 1, stderr: "shadows: lost: no such file or folder\n" }
  })
}

// A silhouette in the way

fn refused(name: Str) -> CommandResult {
  CommandResult {
    exit_code: 3,
    stderr: "shadows: saving {name} would replace a silhouette, so move it or use another folder\n",
  }
}

test "a silhouette isn't saved over, even if it has a sheet's name" with scenarios {
  set_time_limit(120s)
  with_tool(() => {
    post = "P3 1 3 9  0 0 0  0 0 0  0 0 0\n"
    write_file("results.ppm", post)
    run = run_command(". --silhouette results.ppm {quickly}")
    expect read_file_bytes("results.ppm")?.utf8_lossy().first_bytes(99) == post
    expect run.exit_code == 3 and run.stdout == ""
    expect run.stderr.contains("results.ppm") and run.stderr.contains("silhouette")
  })
}

test "a refused run leaves an earlier run's results alone" with scenarios {
  set_time_limit(120s)
  with_tool(() => {
    write_file("k/results.ppm", "earlier")
    write_file("k/village.ppm", "P1 1 3 111")
    before = disk_changes()
    expect run_command("k --gang 1 --effort 1 --silhouette k/village.ppm") == refused("village.ppm")
    expect disk_changes() == before and read_file_bytes("k/results.ppm")?.utf8_lossy() == "earlier"
  })
}

test "of two silhouettes in the way, the one that would be saved first is named" with scenarios {
  files: List<Text> = [
    "results.ppm", "village.ppm", "sunna.ppm", "sprites/sheets.json", "sprites/sunna-sprint.ppm",
    "sprites/sunna-sprint-matte.ppm", "sprites/sunna-sprint-body.ppm",
    "sprites/sunna-sprint-shadow.ppm", "sprites/sunna-sprint-wall.ppm",
    "sprites/sunna-sprint-wall-shadow.ppm", "sprites/sunna-yawn.ppm", "sprites/sunna-yawn-wall.ppm",
    "sprites/sunna-dance.ppm",
  ]
  with_tool(() => {
    for file in files { write_file("k/{file}", "#") }
    for i, later in files {
      for first in files[..i] {
        for (a, b) in [(first, later), (later, first)] {
          expect run_command("k --wall caught --layers --silhouette k/{a} --silhouette k/{b}")
            == refused(first.trim_prefix("sprites/"))
        }
      }
    }
  })
}

test "between two rivals, it names the one who entered first" with scenarios {
  with_tool(() => {
    for file in ["ante-sprint.ppm", "sunna-dance-wall.ppm"] { write_file("k/sprites/{file}", "#") }
    silhouettes =
      "--silhouette k/sprites/ante-sprint.ppm --silhouette k/sprites/sunna-dance-wall.ppm"
    expect run_command("k {silhouettes} --wall 00:00") == refused("sunna-dance-wall.ppm")
    expect run_command("k {silhouettes}") == refused("ante-sprint.ppm")
  })
}

// Runs with --clean

test "a run that's refused deletes nothing, and prints no count" with scenarios {
  with_tool(() => {
    for file in ["old.ppm", "village.ppm", "sprites/old.ppm", "sprites/sheets.json"] {
      write_file("out/{file}", "#")
    }

    write_file("out/blank.ppm", "...")
    before = disk_changes()
    for (options, exit_code, complaint) in [
      ("--wall 03:00", 2, "wall"),
      ("--silhouette missing.txt", 1, "missing.txt"),
      ("--silhouette out/blank.ppm", 1, "blank.ppm"),
      ("--silhouette out/village.ppm", 3, "saving village.ppm would replace a silhouette"),
      ("--silhouette out/sprites/sheets.json", 3, "saving sheets.json would replace a silhouette"),
    ] {
      run = run_command("out {cleanly} {options}")
      expect run.exit_code == exit_code and run.stdout == "" and run.stderr.contains(complaint)
    }

    expect disk_changes() == before
  })
}

test "--clean spares the silhouette that it was given, and doesn't count it" with scenarios {
  set_time_limit(120s)
  post = "P1 1 3 111"
  with_tool(() => {
    for file in ["post.ppm", "twin.ppm", "sprites/post.ppm"] { write_file("out/{file}", post) }
    run = run_command("out {cleanly} --silhouette out/sprites/post.ppm")
    expect run.exit_code == 0 and run.stderr == ""
    expect run.stdout.starts_with("Old pictures deleted: 2\n1. Sunna the fidget: post, ")
    expect read_file_bytes("out/sprites/post.ppm")?.utf8_lossy() == post
    expect read_file_bytes("out/post.ppm") is none and read_file_bytes("out/twin.ppm") is none
  })
}

test "a picture that can't be deleted stops the run with 3" with scenarios {
  with_tool(() => {
    write_file("out/old.ppm", "#")
    main_host().edit_disk(disk => { disk.denied = ["out/old.ppm"] })
    expect run_command("out --clean --effort 1000")
      == CommandResult { exit_code: 3, stderr: "shadows: \"out/old.ppm\": access is denied\n" }
  })
}
