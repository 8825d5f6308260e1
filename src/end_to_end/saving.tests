// Saves that replace a file, fail, are stopped or overlap.
import unix
import server/scenarios { read_file, read_file_bytes, run_command }
import /src/main { picture, saved_names, with_tool }

test "a picture replaces a longer file of its name" with scenarios {
  name = each("moon.ppm", "moon.svg")
  with_tool(() => {
    fresh = picture("elongation 90 --size 2", name)
    expect picture("month 2027-01 --size 10", name).size > fresh.size
    expect picture("elongation 90 --size 2", name) == fresh
  })
}

// Each sync takes a second here, so the signal comes at each stage of the save in turn.
test "a save that's stopped leaves a whole picture, and no other file" with scenarios {
  command = each("month", "calendar")
  name = each("moon.ppm", "moon.svg")
  signal = each(unix.SignalKind.int, :term, :hup)
  delay = each(500ms, 1500ms)
  with_tool(() => {
    complete = picture("{command} 2027-01 --size 10", name)
    earlier = picture("elongation 90 --size 2", name)
    scenarios.set_disk_fault(:slow(1s))
    tool = scenarios.start_command("{command} 2027-01 --size 10 --out {name}")
    scenarios.wait(delay)
    tool.signal(signal)

    expect tool.wait_for_exit(10s) == Int(signal.exit_code())
    expect tool.stdout() == ""
    expect saved_names() == [name]
    expect read_file_bytes(name) == earlier or read_file_bytes(name) == complete
  })
}

test "a save that fails leaves the earlier picture, and no other file" with scenarios {
  command = each("month", "calendar")
  name = each("moon.ppm", "moon.svg")
  fault = each(scenarios.DiskFault.full, :error)
  with_tool(() => {
    earlier = picture("elongation 90 --size 2", name)
    scenarios.set_disk_fault(fault)
    result = run_command("{command} 2027-01 --size 10 --out {name}")

    expect result.exit_code == 1
    expect result.stdout == ""
    expect saved_names() == [name]
    expect read_file_bytes(name) == earlier
  })
}

type Tenths = Int where 0 <= it <= 30

// A save that begins some time after the one before it, and may be killed some time after that.
type PlannedSave { pause: Tenths, killed_after: Tenths? }
type Plan = List<PlannedSave> where it.size <= 4

// Other people's files, some of them named like unfinished ones.
const bystanders = ["other.ppm", ".moon.ppm", "moon.svg~", ".other.ppm.0123456789abcdef.saving~"]

// Each sync takes a second here, so the saves overlap, and are killed at each stage.
test "however saves overlap and are killed, the rest succeed, and the next leaves just its picture" (
  plan: Plan,
) with scenarios {
  name = each("moon.ppm", "moon.svg")
  commands = List.filled_by(plan.size + 1, index => "elongation 90 --size {index + 2}")
  with_tool(() => {
    whole_pictures = commands.map(command => picture(command, name))
    for other in bystanders { scenarios.write_file(other, other) }
    scenarios.set_disk_fault(:slow(1s))

    var survivors = List<scenarios.HostProcess>()
    for index, planned in plan {
      scenarios.wait(100ms * planned.pause)
      tool = scenarios.start_command("{commands[index]} --out {name}")
      if planned.killed_after is some(tenths) {
        scenarios.wait(100ms * tenths)
        tool.signal(:kill)
      } else {
        survivors.push(tool)
      }

      expect whole_pictures.any(whole => read_file_bytes(name) == whole)
    }

    for tool in survivors { expect tool.wait_for_exit(20s) == 0 }
    expect whole_pictures.any(whole => read_file_bytes(name) == whole)

    expect picture(commands[0], name) == whole_pictures[0]
    expect Set.of(saved_names()) == Set.of(bystanders.map(other => "{other}") + ["{name}"])
    for other in bystanders { expect read_file(other) == other }
  })
}

test "a save says when it has waited long for its turn, and can be stopped meanwhile"
    with scenarios {
  with_tool(() => {
    expected = picture("elongation 90 --size 2", "moon.ppm")
    scenarios.set_disk_fault(:slow(10s))
    running = scenarios.start_command("elongation 90 --size 2 --out moon.ppm")
    scenarios.wait(1s)
    waiting = scenarios.start_command("elongation 180 --size 2 --out moon.ppm")
    scenarios.wait(4s)
    expect waiting.stderr() == ""
    scenarios.wait(2s)
    waiting.signal(:int)

    expect waiting.wait_for_exit(1s) == 130
    expect waiting.stdout() == ""
    expect waiting.stderr() == "moon: waiting for another save of moon.ppm\n"
    expect running.wait_for_exit(20s) == 0
    expect saved_names() == ["moon.ppm"]
    expect read_file_bytes("moon.ppm") == expected
  })
}

test "a save is all or nothing, through a kill, a power cut or a failing disk" with scenarios {
  name = each("moon.ppm", "moon.svg")
  with_tool(() => {
    _ = picture("elongation 90 --size 2", name)
    scenarios.check_all_or_nothing("elongation 180 --size 3 --out {name}")
  })
}

test "two saves at once end as if one had come after the other" with scenarios {
  with_tool(() => {
    scenarios.check_concurrent(
      "elongation 90 --size 2 --out moon.ppm",
      "elongation 180 --size 3 --out moon.ppm",
    )
  })
}
