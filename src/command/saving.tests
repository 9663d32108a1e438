// What's saved, and what's left alone, when a picture's path is wrong.
import server/scenarios { main_host, read_file_bytes, run_command, write_file }
import /src/main { expect_refusal, flat_frame, with_frames, with_tool }

test "a picture that can't be saved is an error" with scenarios {
  with_tool(() => {
    expect run_command("--size 128 --map map.png").exit_code == 0
    expect read_file_bytes("map.png") is some(file) and file[1..4] == "PNG".bytes
    result = run_command("--size 128 --map missing/map.png")
    expect result.exit_code == 1 and result.stderr.contains("no such file or folder")
  })
}

test "the map isn't replaced if the fringes can't be saved" with scenarios {
  with_tool(() => {
    write_file("map.png", "old")
    result = run_command("--size 128 --map map.png --fringes missing/fringes.png")
    expect result.exit_code == 1 and result.stdout == "" and result.stderr.contains("fringes.png")
    expect read_file_bytes("map.png") is some(file) and file == "old".bytes
  })
}

test "the fringes are saved even if the map can't be" with scenarios {
  with_tool(() => {
    expect run_command("--size 128 --fringes alone.png").exit_code == 0
    result = run_command("--size 128 --map missing/map.png --fringes fringes.png")
    expect result.exit_code == 1 and result.stdout == "" and result.stderr.contains("map.png")
    expect read_file_bytes("fringes.png") == read_file_bytes("alone.png")
  })
}

test "the fringes are saved even if the map's folder is really a file" with scenarios {
  with_tool(() => {
    write_file("notes", "")
    expect run_command("--size 128 --fringes alone.png").exit_code == 0
    result = run_command("--size 128 --map notes/map.png --fringes fringes.png")
    expect result.exit_code == 1 and result.stdout == "" and result.stderr.contains("map.png")
    expect read_file_bytes("fringes.png") == read_file_bytes("alone.png")
  })
}

test "one picture can't overwrite the other" with scenarios {
  with_tool(() => {
    result = run_command("--size 128 --map a.png --fringes ./a.png")
    expect result.exit_code == 2 and result.stdout == "" and result.stderr.contains("the same file")
    expect read_file_bytes("a.png") is none
  })
}

test "one picture can't overwrite the other on a disk that ignores case" with scenarios {
  with_tool(() => {
    main_host().edit_disk(disk => { disk.ignores_case = true })
    expect run_command("--size 128 --fringes alone.png").exit_code == 0
    result = run_command("--size 128 --map A.png --fringes a.png")
    expect result.exit_code == 2 and result.stderr.contains("the same file")
    expect read_file_bytes("a.png") == read_file_bytes("alone.png")
  })
}

test "a picture can't replace a frame" with scenarios {
  with_frames(() => {
    main_host().edit_disk(disk => { disk.ignores_case = true })
    for option in ["--map a", "--map ./d", "--fringes b", "--fringes C"] {
      expect_refusal("a b c d {option}", 2, "replace a frame")
    }

    for k, name in ["a", "b", "c", "d"] { expect read_file_bytes(name) == flat_frame(k) }
  })
}
