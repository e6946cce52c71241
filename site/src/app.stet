// The Community Workday Book. Its rules are in book/, its state is in desk.stet, and each of its
// screens has a file in screens/.
import calls { CallError }
import site
import ./layout { Layout }
import ./parts/missing { Missing }
import ./screens/account
import ./screens/call
import ./screens/household
import ./screens/keeping
import ./screens/roll
import ./screens/rules
import ./screens/village
import ./screens/workdays

// A roll is often taken where there's no signal, so the page opens without a network.
const config = site.Config { offline: site.Offline { files: ["icon.svg"] } }

view NotFound(_error: CallError) at else in Layout { <Missing/> }
