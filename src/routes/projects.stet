// Leads start projects.
import json { Json }
import sql { Row }
import time { Date }
import server/db { Tx }
import server/http { Created }
import server/row
import server/row_ids { Id }
import server/verbs { Verbs }
import ../access { Editor, Projects }
import ../fields { Name, PlanDate }

pub fn add_routes(edit router: http.Router<Text>) { router.change("POST /projects", add_project) }

data Project is Json, Row { id: Id<Projects>, name: Text, lead_id: Int, starts_on: Date }
data NewProject is Json { name: Name, starts_on: PlanDate }

fn add_project(editor: Editor, edit tx: Tx, new: NewProject) -> Created<Project> {
  Created(row.required(tx.execute_one<Project>("""
    insert into {access.own_projects(editor)} (name, lead_id, starts_on)
    values ({new.name}, {editor.id}, {new.starts_on}) returning *
    """)))
}
