// The routes that describe each block of vines.
import format
import json { Json }
import server/http { Request, Response }
import server/verbs { Verbs }
import ./access { Manager, Person }
import ./state { Block, database }
import ./units { CropFactor, Day, Id, Name, Percent, SquareMeters }

pub fn add_routes(edit router: http.Router<Text>) {
  router.write("PUT /blocks/:id", put_block)
  router.read("GET /blocks", list_blocks)
}

data BlockForm is Json {
  name: Name,
  area_m2: SquareMeters,
  crop_factor: CropFactor,
  first_day: Day,
  opening_percent: Percent = 100,
}

data BlockView is Json { id: Id, block: format.Flat<BlockForm> }

fn view_of(id: Id, block: Block) -> BlockView {
  Block { name, area_m2, crop_factor, first_day, opening_percent } = block
  form = BlockForm { name, area_m2, crop_factor, first_day, opening_percent }
  BlockView { id, block: format.Flat(form) }
}

fn put_block(manager: Manager, request: Request, id: Id, form: BlockForm) -> Response {
  BlockForm { name, area_m2, crop_factor, first_day, opening_percent } = form
  block = Block { name, area_m2, crop_factor, first_day, opening_percent }
  database.write(request, manager.caller, (state, _) => {
    status: u16 = if state.blocks.has(id) { 200 } else { 201 }
    state.blocks.put(id, block)
    http.json_of(status, view_of(id, block))
  })
}

data BlockList is Json { blocks: List<BlockView> }

fn list_blocks(_: Person, request: Request) -> BlockList {
  database.read(request, state => {
    BlockList { blocks: state.blocks.all().map(row => view_of(row.key(), row.value())) }
  })
}
