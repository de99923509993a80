// The people whom most scenes begin with.
import server/scenarios { TestClient }
import ./accounts { invited, joined }
import ./guides { publish_example }

// Ann is an employee, and Ada is an adviser. The admin can also do whatever an editor does.
pub data Office { admin: TestClient, ann: TestClient, ada: TestClient }

// Has the admin publish the example guide too.
pub fn open_office() -> Office {
  Office { admin: publish_example(), ann: joined("ann"), ada: invited("ada", :adviser) }
}
