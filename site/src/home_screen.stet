// The first address leads each person to the screen that they work from.
import router
import ./layout { Shell }
import ../../src/account

view HomeScreen() at "/" in Shell {
  live is_staff = await Server.account.is_staff()

  task go_on {
    router.replace(if @is_staff { "/desk" } else { "/nights" })
  }
}
