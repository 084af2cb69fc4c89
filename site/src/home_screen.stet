// The first screen, which depends on who has signed in.
import ../../src/account
import ./layout { Shell }
import ./relative_home { RelativeHome }
import ./resident_list { ResidentList }

view Home() at "/" in Shell {
  live me = await Server.account.me()

  if @me.role is :relative { <RelativeHome/> } else { <ResidentList/> }
}
