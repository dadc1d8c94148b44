// The routes for laptop models and their support dates.
import json { Json }
import time { Date }
import server/http { Request, Response, SignedIn }
import server/verbs { Verbs }
import ./ids { Name }
import ./state { database, Model }

pub fn add_routes(edit router: http.Router<Text>) { router.write("PUT /models/:model", save) }

data ModelForm is Json { support_ends: Date }
data ModelView is Json { model: Text, support_ends: Date }

fn save(caller: SignedIn<Text>, request: Request, model: Name, form: ModelForm) -> Response {
  database.write(request, caller, (state, _) => {
    status: u16 = if state.models.has(model) { 200 } else { 201 }
    state.models.put(model, Model { support_ends: form.support_ends })
    http.json_of(status, ModelView { model, support_ends: form.support_ends })
  })
}
