import server/scenarios
import ./helpers/salon { salon }
import ./helpers/samples { monday }
import ./main { play }

test "each client whose name matches is suggested once, latest first" with scenarios {
  play(() => {
    mia = salon()
    mia.on(monday).book("Joanna", "11:00", 30)
    for (name, start) in [("Ann", "10:00"), ("Bo", "11:00"), ("Ann", "12:00")] {
      mia.book(name, start, 30)
    }

    found = mia.desk.send(Server.clients.matching("ANN"))
    expect found.map(it => "{it.name} {it.email}")
      == ["Ann ann@example.com", "Joanna joanna@example.com"]
    expect mia.desk.send(Server.clients.matching(" ")).is_empty()
  })
}
