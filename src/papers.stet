// The files that a plan is printed as, for the guests and the staff.
import ./file_names { FileNames }
import ./handout { Handout }
import ./host_sheet
import ./jetty_list
import ./plan { Plan }

pub data Paper { name: Text, text: Text }

pub fn for_plan(plan: Plan, take handout: Handout) -> List<Paper> {
  var papers: List<Paper> = [Paper { name: "jetty.txt", text: jetty_list.text(plan) }]
  var names = FileNames()
  shared_days = host_sheet.shared_villas(plan)
  for host in host_sheet.hosts(plan, handout) {
    text = host_sheet.text(plan, host, shared_days, handout)
    papers.push(Paper { name: names.for_sheet(host), text })
  }

  for letter in take handout.letters {
    papers.push(Paper { name: letter.file_name, text: letter.text })
  }

  papers
}
