// What the lab is told to check.
import server/scenarios
import ../main { ovens, with_loaded_ovens }

test "the report ends with what to check" with scenarios {
  with_loaded_ovens(() => {
    expect ovens("report").stdout.ends_with("""

      Check
        Oven A's log must reach the time that these left it, or their results won't count: P1
        Oven A has no log yet: P2, R1

      """)
  })
}
