// Follows "A first trial" in README.md, press by press. Change the two together.
import test_tabs { BrowserTab, css, open_tab, wait }
import server/scenarios { checkpoint }
import ./helpers { mailed_code, sign_in_by_form }
import ./main { play }

// Returns the page of the person who was invited, in a browser of their own.
fn invite(office: BrowserTab, name: Str, role: Str) -> BrowserTab {
  (login, since) = (name.lower_ascii(), checkpoint())
  office.click("Invite someone")
  office.type("Their name", name)
  office.type("Their email", "{login}@example.com")
  office.type("Their role", role)
  office.click("Invite")

  tab = open_tab("/reset#{mailed_code(name, since)}", browser: login)
  tab.type("Password", "a-password")
  tab.click("Set password")
  tab.click("Sign in with it")
  sign_in_by_form(tab, login, "a-password")
  tab
}

fn plan(office: BrowserTab) {
  office.click("Trials")
  office.click("New trial")
  office.type("Name", "Spring")
  office.type("Standard variety", "Provider")
  office.click("Create trial")

  office.click("Add varieties")
  office.type("Name", "Ruby")
  office.type("Student", "Sam (sam@example.com)")
  office.click("Add")
  office.type("Name", "Jade")
  office.click("Add")
  office.click("Done")

  office.click("Layout")
  office.click("Add a row")
  for _ in 0..4 { office.click("Add a plot to row 1") }
  for (variety, number) in [("Ruby", 102), ("Jade", 104)] {
    office.click("{variety} (0)")
    office.click("Plot {number}, Provider")
  }
}

test "the README's first trial runs as shown" with scenarios, test_tabs {
  set_time_limit(2m)
  play(() => {
    office = open_tab("/")
    sign_in_by_form(office, "breeder", "a-password")
    office.click("People")
    (ada, sam) = (invite(office, "Ada", "Field assistant"), invite(office, "Sam", "Student"))
    plan(office)
    office.click("Start the harvest")
    office.click("Start")

    wait(15s)
    ada.click("Spring")
    for grams in [400, 700, 600, 500, 600] {
      ada.type("Weight in grams", "{grams}")
      ada.click("Save and go on")
    }

    wait(15s)
    office.click(css("[role=tab]", showing: "Review"))
    office.click(css("th input"))
    office.click("Approve 5 ticked")
    office.click("Close the trial")
    office.click("Close for good")

    wait(15s)
    sam.click("Spring")
    expect sam.is_visible("First place")
    expect sam.texts(css(".ranking .rank, .ranking a, .ranking td:nth-child(3), .ranking .gain"))
      == ["1", "Ruby", "Sam", "+200 g", "2", "Jade", "", "−100 g"]
    sam.click("Rows")
    sam.click("Plot 102, Ruby, +200 g")
    expect sam.texts(css(".working .sum")) == ["700 g − 500 g = +200 g"]
  })
}
