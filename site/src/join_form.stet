// Asks to join a choir that someone else has added.
import router
import text_search
import widgets/combobox
import ../../src/conductors { ChoirName }

pub view JoinForm(choirs: [ChoirName]) {
  var typed = ""
  live matches = choirs.filter(choir => text_search.contains(choir.name, @typed))
  live options = @matches[..min(@matches.size, most_offered)].map(choir => {
    combobox.Option { value: choir.id, label: choir.name }
  })

  // allow(unchecked-edit): The form only adds a request, and shows nothing that it replaces.
  <form
    class="join"
    on.submit={
      await Server.conductors.ask(form)
      router.push("/")
    }
  >
    <div>
      <label>
        "Find your choir"
        <combobox.SearchableSelect
          name="choir_id"
          options={@options}
          no_options="No choir has that name."
          on.search={@typed = value}
          required
        />
      </label>
    </div>
    <p class="muted">"Its conductors will see your name and email address, and can let you in."</p>
    <footer><button>"Ask to join"</button></footer>
  </form>
}

const most_offered = 30
