// What advisers do: go through the saved paths, and record which service each person needed, or
// else set their path aside. The three are parts of one module, since a call's address has its
// module's name, as in /_calls/outcomes/list.
import calls { Seen }
import extra/data_table { ServerPage }
import server/backend { Request, Tx, User }
import server/private_rows { Private }
import ../share/aside { Reason, why_wrong_stays }
import ../share/list_query { ListQuery }
import ../share/situation { SituationText }
import ../share/verdict { Need, verdict_on }
import ./access { PathRecord }
import ./path_list { PathRow }
import ./revisions { OutcomeRevision, PathRevision }
import ./roles { Role }
import ./situations
import ./state { Note, Outcome, State, database }

part outcomes/recording, outcomes/review, outcomes/setting_aside
