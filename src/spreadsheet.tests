import server/scenarios { anonymous }
import ./account { joined }
import ./fixtures { Elmwood, dated, elmwood, pickup }
import ./main { play }
import ./reports { Pickup }

test "only the crew can download the reports, and a note can't run as a formula" with scenarios {
  play(() => {
    Elmwood { id, ann, bo, market, mill, .. } = elmwood()
    _ = ann.send(Server.reports.add(id, Pickup {
      ..pickup(market, dated("2027-02-10"), 40),
      note: "=1+1",
    }))

    _ = bo.send(Server.reports.add(id, pickup(mill, dated("2027-02-01"), 7, :partial)))

    path = "/downloads/{id}/reports.csv"
    expect bo.get(path).body.replace("\"", "").lines()[1..]
      == ["2027-02-01,Mill Lane,7,no,bo,", "2027-02-10,Market St,40,yes,ann,'=1+1"]
    expect joined("mal").get(path).status() == 404 and anonymous().get(path).status() == 401
  })
}
