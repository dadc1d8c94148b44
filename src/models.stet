// The routes for laptop models and their support dates.
import json { Json }
import time { Date }
import server/http { Request, Response }
import server/verbs { Verbs }
import ./access { Technician }
import ./ids { Name }
import ./inputs { NoQuery }
import ./state { database, Model }

pub fn add_routes(edit router: http.Router<Text>) {
  router.read("GET /models", list)
  router.write("PUT /models/:model", save)
}

data ModelForm is Json { support_ends: Date }
data ModelView is Json { model: Text, support_ends: Date }
data ModelList is Json { models: List<ModelView> }

fn list(_: Technician, request: Request) -> ModelList {
  database.read(request, state => {
    rows = state.models.all().to_list()
    ModelList {
      models: rows.map(((model, row)) => ModelView { model, support_ends: row.support_ends }),
    }
  })
}

fn save(
  by: Technician,
  request: Request,
  model: Name,
  _query: NoQuery,
  form: ModelForm,
) -> Response {
  database.write(request, by.caller, (state, _) => {
    status: u16 = if state.models.has(model) { 200 } else { 201 }
    state.models.put(model, Model { support_ends: form.support_ends })
    http.json_of(status, ModelView { model, support_ends: form.support_ends })
  })
}
