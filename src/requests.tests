// The requests that are refused.
import server/scenarios { run_command }
import ./helpers { refused }
import ./main { with_tool }

test "a name that isn't in the list is refused" with scenarios {
  with_tool(() => {
    expect run_command("office Ann Zed:Ann") == refused("\"Zed\" has no line in the list")
    expect run_command("office Ann:Zed") == refused("\"Zed\" isn't among anyone's choices")
    expect run_command("office Ann:Cy:Di") == refused("\"Cy:Di\" isn't among anyone's choices")
    expect run_command("office Ann:Cy,Di") == refused("\"Cy,Di\" isn't among anyone's choices")
    expect run_command("office :Cy") == refused("\"\" has no line in the list")
    expect run_command("office Ann:") == refused("\"\" isn't among anyone's choices")
  })
}

test "a request for someone who's away, or was never introduced, is refused" with scenarios {
  input = "exchange\npeople: Ann, Bob, Cy, Di\naway: Di\n"
  with_tool(() => {
    for request in ["Ann:Di", "Di:Ann", "Di", "Ann Di:Di", "Zed:Di", "Di:Zed"] {
      expect run_command("- {request}", input: input)
        == refused("\"Di\" is away, and neither draws nor is drawn")
    }

    for request in ["Ann:Zed", "Zed:Ann", "Zed"] {
      expect run_command("- {request}", input: input)
        == refused("\"Zed\" isn't introduced on any `people:` or `household:` line")
    }
  })
}

test "a refusal repeats a name with its spaces, but not its direction controls" with scenarios {
  input = "exchange\npeople: Ann, Bob, Cy\n"
  with_tool(() => {
    for name in ["Zed", " Zed "] {
      expect run_command("- \"Ann:\u{202a}{name}\u{202c}\"", input: input)
        == refused("\"{name}\" isn't introduced on any `people:` or `household:` line")
    }
  })
}
