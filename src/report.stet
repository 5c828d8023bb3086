// Which customers had tickets miss their deadlines in a month, and which agents had them then.
import json { Json }
import sql { Row }
import time { YearMonth }
import server/db { Tx }
import server/http
import server/verbs { Verbs }
import ./access { Credential, Manager }
import ./contracts { Priority }
import ./server_time
import ./tickets { Month }

pub fn add_routes(edit router: http.Router<Credential>) {
  // The report isn't paged, and may have 100,000 groups.
  router.with(
    http.Options { cpu: 3s },
    group => group.query("GET /reports/missed-deadlines", missed_deadlines),
  )
}

data Group is Row { priority: Priority, agent_id: Int?, agent_name: Text?, missed: Int }
Group is Json { writes_null = true }

data CustomerMisses is Json { id: Int, name: Text, missed: Int, breakdown: List<Group> }
data Report is Json { month: YearMonth, missed: Int, customers: List<CustomerMisses> }

data Wanted is http.Query { month: Month }
data Line is Row { customer_id: Int, customer_name: Text, group: Group }

fn missed_deadlines(manager: Manager, edit tx: Tx, wanted: Wanted) -> Report {
  claim before server_time.before_reading() { server_time.no_rows_are_read_yet() }

  (user, now) = (manager.user, server_time.before_reading())
  lines = tx.all<Line>("""
    select ticket.customer_id, customer.name as customer_name, ticket.priority,
      ticket.deadline_agent_id as agent_id, account.name as agent_name, count(*) as missed
    from {tickets.missed_in(user, wanted.month, now)}
      join {access.customers(user)} on customer.id = ticket.customer_id
      left join {access.accounts(user)} on account.id = ticket.deadline_agent_id
    group by ticket.customer_id, customer.name, ticket.priority, ticket.deadline_agent_id,
      account.name
    order by ticket.customer_id, ticket.deadline_agent_id
    """)

  var customers = List<CustomerMisses>()
  for own in lines.chunks_by(line => line.customer_id) {
    customers.push(CustomerMisses {
      id: own[0].customer_id,
      name: own[0].customer_name,
      missed: own.sum(line => line.group.missed),
      breakdown: own.map(line => line.group).sorted_by(group => -Int(group.priority)),
    })
  }

  Report { month: wanted.month, missed: lines.sum(line => line.group.missed), customers }
}
