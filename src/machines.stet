// The routes that say who owns each machine, and how exposed it is.
import json { Json }
import server/http { Request, Response, SignedIn }
import server/verbs { Verbs }
import ./access { Viewer }
import ./names { MachineName, Name }
import ./paging
import ./risk { Exposure }
import ./state { database, Machine, State }

pub fn add_routes(edit router: http.Router<Text>) {
  router.read("GET /machines", list)
  router.read("GET /machines/:name", show)
  router.write("PUT /machines/:name", describe)
}

data MachineView { name: MachineName, owner: Text?, exposure: Exposure }
MachineView is Json { writes_null = true }

fn view(name: MachineName, machine: Machine) -> MachineView {
  MachineView { name, owner: machine.owner, exposure: machine.exposure }
}

fn list(
  caller: SignedIn<Text>,
  request: Request,
  wanted: paging.Wanted,
) -> paging.Page<MachineView> {
  database.read(request, state => list_for(state, access.viewer_for(caller), wanted))
}

fn list_for(state: State, viewer: Viewer, wanted: paging.Wanted) -> paging.Page<MachineView> {
  claim every item in result.items {
    viewer.may_know_of(state, item.name)
      and state.machines.row(item.name) is some(machine)
      and item == view(item.name, machine)
  }

  paging.of(state.machines.all().page(wanted.from, wanted.limit, (name, machine) => {
    if viewer.sees(machine) { some(view(name, machine)) } else { none }
  }))
}

fn show(caller: SignedIn<Text>, request: Request, name: MachineName) -> MachineView {
  database.read(
    request,
    state => view(name, access.machine(state, access.viewer_for(caller), name)),
  )
}

data Description is Json { owner: Name, exposure: Exposure }

fn describe(
  caller: SignedIn<Text>,
  request: Request,
  name: MachineName,
  sent: Description,
) -> Response {
  access.permit(caller, :administer)
  database.write(request, caller, (state, _) => {
    machine = Machine { owner: sent.owner, exposure: sent.exposure }
    state.machines.put(name, machine)
    http.json_of(200, view(name, machine))
  })
}
