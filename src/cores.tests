import test_tabs { open_tab }
import server/scenarios
import ./account { joined }
import ./main { play }

with scenarios, test_tabs

test "a new library has no cores, and a visitor is asked to sign in" {
  play(() => {
    expect joined("ann").open_tab("/").is_visible("No cores are listed yet.")
    expect open_tab("/", browser: "phone").is_visible("Sign in")
  })
}
