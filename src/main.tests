// These tests run the real main on a simulated machine, where waiting takes no time.
import json
import server/scenarios {
  CommandResult, becomes_true, main_host, read_file, remove_file, run_command, start_command,
  write_file,
}
import ./experiment { Tile }
import ./keys {
  add_flux, add_follow_up, down, enter_glosses, enter_heat_glosses, forbid_hot_and_thick,
}
import ./machine {
  Ending, Mishap, Work, all_files, are_intact, cause, end, expect_rows, is_saved, lab_file,
  last_words, new_files, out_of_date, outdated_copy, press, quit, saved_study, screen, start,
  start_and_work,
}
import ./samples {
  fired_with_heat_effect, fired_with_three_effects, gloss_with_three_effects, trials_of,
}

test "a result is there next time, however the program ended" with scenarios {
  ending = each(Ending.quit, Ending.ctrl_c, Ending.sigterm)
  scenarios.run(main, autostart: false, () => {
    first = start()
    press(first, "\r62.5\r", "62.50")
    code = end(first, ending)
    if ending == :quit { expect code == 0 }
    if ending == :ctrl_c { expect code == 130 }
    press(start(), "", "62.50")
  })
}

test "a result is saved within a second, and is there after the program is killed" with scenarios {
  scenarios.run(main, autostart: false, () => {
    first = start()
    press(first, "\r62.5\r", "62.50")
    expect becomes_true(1s, () => is_saved("62.50"))
    first.signal(:kill)
    _ = first.wait_for_exit(10s)
    press(start(), "", "62.50")
  })
}

test "p leaves on the terminal the same order that --order prints" with scenarios {
  scenarios.run(main, autostart: false, () => {
    program = start()
    program.type_text("4p")
    expect program.wait_for_exit(2s) == 0

    printed = run_command("glaze.json --order")
    expect printed.exit_code == 0 and printed.stdout.lines().size == 17
    expect screen(program).contains(printed.stdout.trim())
  })
}

test "two copies on one file don't overwrite each other" with scenarios {
  scenarios.run(main, autostart: false, () => {
    write_file("glaze.json", json.encode(Experiment.starter(0)))
    (first, second) = (start(), start())
    first.type_text("\r11.11\r")
    second.type_text("\r22.22\r")
    expect becomes_true(
      3s,
      () => (screen(first) + screen(second)).contains("Not saved: something else"),
    )

    first_won = is_saved("11.11")
    (loser, lost) = if first_won { (second, "22.22") } else { (first, "11.11") }
    loser.type_text("q")
    expect loser.wait_for_exit(2s) == 1 and loser.terminal_output().contains(`"gloss":` + lost)
    expect is_saved("11.11") == first_won and is_saved("22.22") != first_won
  })
}

test "a save that fails is shown, and tried again" with scenarios {
  scenarios.run(main, autostart: false, () => {
    main_host().edit_disk(disk => disk.free_bytes = 0)
    program = start()
    press(program, "\r62.5\r", "Not saved")
    main_host().edit_disk(disk => disk.free_bytes = 1 << 20)
    expect becomes_true(2s, () => is_saved("62.50") and not screen(program).contains("Not saved"))
  })
}

test "a file that isn't an experiment is left alone" with scenarios {
  scenarios.run(main, autostart: false, () => {
    write_file("glaze.json", "shopping list")
    program = start_command("glaze.json", has_terminal: true)
    expect program.wait_for_exit(2s) == 1 and read_file("glaze.json") == "shopping list"
  })
}

test "it says so if there's no terminal, or no order to print" with scenarios {
  scenarios.run(main, autostart: false, () => {
    failed = run_command("glaze.json")
    expect failed.exit_code == 1 and failed.stderr.contains("can't use the terminal")
    expect run_command("glaze.json --order")
      == CommandResult { exit_code: 1, stderr: "tiles: there's no experiment in that file yet\n" }
  })
}

test "a deleted tile's number isn't given out again, until the table is laid out afresh"
    with scenarios {
  scenarios.run(main, autostart: false, () => {
    first = start()
    first.type_text("{down.repeat(15)}d")
    quit(first)

    second = start()
    press(second, "n", "17 >")
    press(second, "u", "Took back")
    press(second, "n", "17 >")
    press(second, "d{add_follow_up}", "Added tiles 18 to")
    second.type_text("l\rn")
    quit(second)
    expect saved_study().tiles.map(tile => tile.number) == List.filled_by(17, at => at + 1)
  })
}

test "a file from before deleted numbers or batches goes on from its highest, in batch 1"
    with scenarios {
  scenarios.run(main, autostart: false, () => {
    write_file(
      "glaze.json",
      `{"factors":[{"name":"coat","low":"thin","high":"thick"}],"tiles":[`
        + `{"number":1,"levels":["low"],"gloss":50.00,"is_broken":false},`
        + `{"number":2,"levels":["high"],"gloss":60.00,"is_broken":true},`
        + `{"number":5,"levels":["high"],"is_broken":false}],"rules":[],"seed":7}`,
    )
    program = start()
    program.type_text("{down}{down}dn")
    quit(program)
    expect saved_study().tiles == [
      Tile { number: 1, levels: [:low], gloss: 50 },
      Tile { number: 2, levels: [:high], gloss: 60, is_broken: true },
      Tile { number: 6, levels: [:high] },
    ]
  })
}

test "a file that's deleted while it's open is written again at the end" with scenarios {
  scenarios.run(main, autostart: false, () => {
    write_file("glaze.json", json.encode(Experiment.starter(0)))
    program = start()
    program.type_text(enter_heat_glosses)
    expect becomes_true(2s, () => saved_study() == fired_with_heat_effect())
    remove_file("glaze.json")
    quit(program)
    expect is_saved("gloss") and saved_study() == fired_with_heat_effect()
  })
}

test "if its folder is gone too, the experiment is printed" with scenarios {
  scenarios.run(main, autostart: false, () => {
    (program, _) = start_and_work(fired_with_heat_effect(), :nothing)
    cause(:folder_deleted)
    program.type_text("q")
    expect program.wait_for_exit(2s) == 1
    expect program.terminal_output().contains(json.encode(fired_with_heat_effect()))
  })
}

test "however a run ends, what she entered is saved, or else printed and kept in a new file"
    with scenarios {
  set_time_limit(120s)
  mishap: Mishap =
    each(:nothing, :deleted, :replaced, :denied, :folder_deleted, :deleted_and_disk_full)
  (ending, work, was_saved) = (each(Ending.all), each(Work.all), each(false, true))
  scenarios.run(main, autostart: false, () => {
    (program, study) = start_and_work(fired_with_heat_effect(), work)
    if was_saved { scenarios.wait(1s) }
    cause(mishap)
    had = all_files()
    code = end(program, ending)

    is_unsaved = mishap.blocks_saving or (mishap.is_change and work != :nothing)
    expect program.terminal_output().contains(json.encode(study)) == is_unsaved
    if mishap == :deleted_and_disk_full {
      expect all_files() == had and last_words(program).contains("couldn't be written either")
    } else if is_unsaved {
      expect are_intact(had) and new_files(had).size == 1
      kept = copy new_files(had)[0]
      expect last_words(program).contains(kept) and saved_study(kept) == study
    } else if mishap.is_change {
      expect all_files() == had
    } else {
      expect all_files().keys() == [lab_file] and saved_study(lab_file) == study
    }

    match ending {
      :quit => expect code == if is_unsaved { 1 } else { 0 }
      :print => expect code == if is_unsaved or mishap.is_change { 1 } else { 0 }
      :ctrl_c => expect code == if is_unsaved { 1 } else { 130 }
      :sigterm | :sighup | :end_of_input => expect code is not none
    }
  })
}

test "adding a factor and deleting it counts as a change, though it leaves no trace"
    with scenarios {
  scenarios.run(main, autostart: false, () => {
    write_file("glaze.json", json.encode(fired_with_heat_effect()))
    program = start()
    press(program, "{add_flux}d", "16 fired tiles")
    program.type_text("y")
    scenarios.wait(1s)

    write_file("glaze.json", json.encode(Experiment.starter(0)))
    program.type_text("q")
    expect program.wait_for_exit(2s) == 1 and saved_study() == Experiment.starter(0)
    expect program.terminal_output().contains(json.encode(fired_with_heat_effect()))
  })
}

test "a second copy warns on Order, and prints no sheet, once the first has changed the file"
    with scenarios {
  ending = each("p", "q")
  scenarios.run(main, autostart: false, () => {
    quit(start())
    second = outdated_copy(forbid_hot_and_thick)
    files = all_files()
    press(second, "4", out_of_date)
    second.type_text(ending)
    expect second.wait_for_exit(2s) == if ending == "p" { 1 } else { 0 }
    expect not screen(second).contains("Step") and all_files() == files
    expect last_words(second).contains("no order was printed: something else has changed the file")
      == (ending == "p")
  })
}

test "a second copy warns when it's asked for a recipe or a suggestion" with scenarios {
  (keys, answer) = each(("2g", "kiln heat: 1260 °C"), ("3\r", "15 more tiles"))
  scenarios.run(main, autostart: false, () => {
    write_file("glaze.json", json.encode(fired_with_three_effects()))
    second = outdated_copy(forbid_hot_and_thick)
    press(second, keys, out_of_date)
    expect screen(second).contains(answer)
  })
}

test "a file that's only missing gets no warning, and p prints the sheet and writes it again"
    with scenarios {
  scenarios.run(main, autostart: false, () => {
    quit(start())
    (program, study) = (start(), saved_study())
    remove_file("glaze.json")
    press(program, "4", "Step")
    expect not screen(program).contains("file")
    program.type_text("p")
    expect program.wait_for_exit(2s) == 0 and saved_study() == study
    expect screen(program).contains(order.sheet(study).join("\n"))
  })
}

test "a file that's changed and then deleted is just missing" with scenarios {
  scenarios.run(main, autostart: false, () => {
    quit(start())
    study = saved_study()
    second = outdated_copy(forbid_hot_and_thick)
    press(second, "4", out_of_date)
    remove_file("glaze.json")
    expect becomes_true(2s, () => not screen(second).contains("file"))

    second.type_text("p")
    expect second.wait_for_exit(2s) == 0 and order.sheet(study).size == 1 + 16
    expect screen(second).contains(order.sheet(study).join("\n"))
    expect saved_study() == study and study.rules == [] and all_files().keys() == ["glaze.json"]
  })
}

test "the warning stays for as long as its cause, even beside a failed save" with scenarios {
  scenarios.run(main, autostart: false, () => {
    quit(start())
    had = read_file("glaze.json") else ""
    second = outdated_copy(forbid_hot_and_thick)
    press(second, "b4", "Not saved: something else has changed the file since it was opened")
    press(second, down, out_of_date)
    expect scenarios.consistently(3s, () => screen(second).contains(out_of_date))

    write_file("glaze.json", had)
    expect becomes_true(2s, () => not screen(second).contains("changed the file"))
  })
}

test "a file that can't be read may have changed, so p prints no sheet" with scenarios {
  scenarios.run(main, autostart: false, () => {
    quit(start())
    program = start()
    main_host().edit_disk(disk => disk.denied = ["glaze.json"])
    press(program, "4", "Can't tell whether the file has changed")
    program.type_text("p")
    expect program.wait_for_exit(2s) == 1 and not screen(program).contains("Step")
  })
}

test "whatever happens to the file, and whenever, p prints the file's own order or none"
    with scenarios {
  mishap = each(Mishap.all.filter(one => not one.blocks_saving))
  (work, is_order_open, edits_afterward) = (each(Work.all), each(false, true), each(false, true))
  scenarios.run(main, autostart: false, () => {
    (program, _) = start_and_work(Experiment.starter(0), work)
    if is_order_open { press(program, "4", "Step") }
    scenarios.wait(1s)

    cause(mishap)
    left = read_file(lab_file)
    if edits_afterward {
      program.type_text(if is_order_open { "s" } else { "b" })
    }

    if not is_order_open {
      press(program, "4", "Step")
      expect screen(program).contains(out_of_date) == mishap.is_change
    }

    program.type_text("p")
    code = program.wait_for_exit(10s)
    if mishap.is_change {
      expect code == 1 and read_file(lab_file) == left and not screen(program).contains("Step")
      expect last_words(program).contains("no order was printed")
      expect last_words(program).contains("something else has changed the file")
    } else {
      expect code == 0 and screen(program).contains(run_command("{lab_file} --order").stdout.trim())
    }
  })
}

test "glosses that can't be saved go to a new file, even if the terminal is closed" with scenarios {
  run_as_written()  // Otherwise the new seed may be chosen to be the old one.
  scenarios.run(main, autostart: false, () => {
    quit(start())
    expect all_files().size == 1

    keys =
      enter_glosses(Experiment.starter(0).tiles.map(tile => gloss_with_three_effects(tile.levels)))
    for ending in [Ending.sighup, Ending.quit] {
      program = outdated_copy("4s")
      press(program, keys + "2", "From 16 tiles")
      press(program, "", "Not saved")
      had = all_files()
      code = end(program, ending)

      expect are_intact(had)
      expect new_files(had).size == 1
      kept = copy new_files(had)[0]
      study = saved_study(kept)
      expect study.tiles == fired_with_three_effects().tiles
      if ending == :quit {
        expect code == 1 and program.terminal_output().contains(json.encode(study))
        expect last_words(program).contains(kept)
      }

      reopened = start(kept)
      press(reopened, "2", "From 16 tiles")
      quit(reopened)
    }
  })
}

test "the new file goes in the home folder if the working one can't take it" with scenarios {
  is_home_blocked = each(false, true)
  scenarios.run(main, autostart: false, settings: ["HOME=/home/ana"], () => {
    write_file(lab_file, json.encode(fired_with_heat_effect()))
    write_file("unsaved-tiles", "not a folder")
    write_file(if is_home_blocked { "/home/ana/unsaved-tiles" } else { "/home/ana/notes" }, "")
    program = start(lab_file)
    cause(:folder_deleted)
    had = all_files()
    program.type_text("q")
    expect program.wait_for_exit(2s) == 1
    expect program.terminal_output().contains(json.encode(fired_with_heat_effect()))

    kept = "/home/ana/unsaved-tiles/experiment-1.json"
    if is_home_blocked {
      expect all_files() == had and last_words(program).contains("couldn't be written either")
    } else {
      expect new_files(had) == [kept] and last_words(program).contains(kept)
      expect saved_study(kept) == fired_with_heat_effect()
    }
  })
}

test "the new file takes the lowest number that's free, and leaves the others alone"
    with scenarios {
  run_as_written()  // Otherwise the new seed may be chosen to be the old one.
  scenarios.run(main, autostart: false, () => {
    quit(start())
    for number in [1, 3] {
      write_file("unsaved-tiles/experiment-{number}.json", "mine {number}")
    }

    second = outdated_copy("4s")
    had = all_files()
    second.type_text("\r54\rq")
    kept = "unsaved-tiles/experiment-2.json"
    expect second.wait_for_exit(2s) == 1 and last_words(second).contains(kept)
    expect new_files(had) == [kept]
    expect saved_study(kept).tiles[0].gloss == 54
    expect are_intact(had)
  })
}

test "copies that fail at the same time each get a new file" with scenarios {
  scenarios.run(main, autostart: false, () => {
    write_file("glaze.json", json.encode(Experiment.starter(0)))
    glosses = ["11.11", "22.22", "33.33"]
    copies = glosses.map(_ => start())
    write_file("glaze.json", json.encode(Experiment.starter(1)))
    for at, program in copies { program.type_text("\r{glosses[at]}\rq") }

    for at, program in copies {
      expect program.wait_for_exit(5s) == 1
      named = all_files().keys().filter(path => last_words(program).contains(path))
      expect named.size == 1 and (read_file(named[0]) else "").contains(glosses[at])
    }

    expect all_files().keys().sorted()
      == ["glaze.json"] + [1, 2, 3].map(number => "unsaved-tiles/experiment-{number}.json")
  })
}

test "a design that's split in two batches loses nothing but its spare tile, and is saved"
    with scenarios {
  scenarios.run(main, autostart: false, () => {
    write_file("glaze.json", json.encode(Experiment.starter(7)))
    moved = [3, 4, 5, 6, 9, 10, 15, 16]
    first = start()
    for tile in 1..=16 {
      first.type_text(if moved.has(tile) { "m2\r{down}" } else { down })
    }

    quit(first)
    expect saved_study().tiles.filter(tile => tile.batch == 2).map(tile => tile.number) == moved

    had = order.shuffled(Experiment.starter(7)).map(tile => tile.number)
    printed = run_command("glaze.json --order").stdout
      .lines()[1..]
      .filter_map(line => line.words().get(1)?.to_int())
    expect printed == had.filter(tile => not moved.has(tile)) + had.filter(tile => moved.has(tile))

    second = start()
    press(second, "", "│ average batch 2 A B C D E F G")
    chains = Experiment.starter(7).design().unclear_groups().map(group => "│ {group.label()} ")
    expect chains.size == 7 and chains.all(chain => screen(second).contains(chain))
    press(second, enter_heat_glosses + "2", "From 16 tiles. None is spare")
  })
}

test "the README's worked example runs as it's shown" with scenarios {
  scenarios.run(main, autostart: false, () => {
    first = start()
    expect_rows(first, ["1 >- - - - - - -", "2 + - - - + + +", "3 - + - - + + -"])
    expect_rows(first, ["average A B C D E F G", "Factor error ≤ 0.50", "AB = CE = DF"])
    expect end(first, :print) == 0
    expect_rows(first, ["7 1220 °C thick 4 h 10 min slow 35% white"])

    second = start()
    second.type_text(enter_glosses([57, 63, 47, 66, 58, 60]) + "b{down}")
    press(second, enter_glosses([63, 59, 61, 50, 64, 58, 63, 47, 65]), "65.00")
    expect_rows(second, ["average A B C D E F G", "Factor error ≤ 0.71"])
    press(second, "2", "From 15 tiles. None is spare")
    expect_rows(second, [
      "57.87 average gloss",
      "+10.50 ██████████ A kiln heat",
      "+6.75 ██████ AB + CE + DF together",
      "-4.00 ████ B coat",
      "+1.50 █ G clay",
    ])

    press(second, "3{down}\r", "In batch 2, 6 more tiles would clear")
    press(second, "a", "Added tiles 17 to 22.")
    press(second, enter_glosses([60, 64, 50, 66, 66, 66]) + "2", "From 21 tiles. None is spare")
    expect_rows(second, [
      "57.88 average gloss",
      "+3.00 batch 2 compared with the base",
      "+10.50 ██████████ A kiln heat",
      "+6.00 ██████ AB kiln heat × coat",
      "-4.00 ████ B coat",
    ])
    press(second, "g", "coat: thin")
    quit(second)
    expect saved_study().tiles[16..].map(tile => tile.levels)
      == trials_of("------- +------ -+----- ++----- ++--+-- +++----")
  })
}
