// The Community Workday Book. Its rules are in book/, its state is in desk.stet, and each of its
// screens has a file in screens/.
import calls { CallError }
import site
import ./book/book { Book }
import ./desk
import ./layout { Layout }
import ./parts/missing { Missing }
import ./screens/account
import ./screens/call
import ./screens/household
import ./screens/keeping
import ./screens/roll
import ./screens/rules
import ./screens/village
import ./screens/workdays

// A roll is often taken where there's no signal, so the page opens without a network.
const config = site.Config { offline: site.Offline { files: ["icon.svg"] } }

// Rules are adopted and withdrawn by a date that's read from the clock for the purpose, and never
// by the one on screen.
claim before Book.amend(_, _, _, _, today) { desk.local_today returned today }
claim before Book.withdraw(_, _, _, today) { desk.local_today returned today }

view NotFound(_error: CallError) at else in Layout { <Missing/> }
