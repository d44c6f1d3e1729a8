// The dialogs in which the baker adds a cake and edits one.
import editing { Draft }
import widgets/dialog
import ../../src/cake { Cake, Look }
import ../../src/menu { ListedCake }
import ./cake_picture { CakePicture }
import ./layout { Field, FormButtons }

pub view NewCakeDialog(on.close) {
  var draft = Draft<Cake>.blank()

  <dialog.Dialog aria-label="New cake" class="roomy" on.close={on.close()}>
    <form
      edits={edit @draft}
      key={1}
      on.submit={
        _ = await Server.menu.add(form)
        on.close()
      }
    >
      <h2>"New cake"</h2>
      <CakeFields cake={edit @draft}/>
      <FormButtons label="Add to the menu" on.cancel={on.close()}/>
    </form>
  </dialog.Dialog>
}

pub view EditCakeDialog(listed: ListedCake, on.close) {
  var draft = Draft.of(listed.cake)

  <dialog.Dialog aria-label="Edit cake" class="roomy" on.close={on.close()}>
    <form
      edits={edit @draft}
      key={listed.id}
      on.submit={
        await Server.menu.update(listed.id, form)
        on.close()
      }
    >
      <hgroup><h2>"Edit cake"</h2><p>"Orders that you already have stay as they are."</p></hgroup>
      <CakeFields cake={edit @draft}/>
      <FormButtons label="Save" on.cancel={on.close()}/>
    </form>
  </dialog.Dialog>
}

view CakeFields(edit cake: Draft<Cake>) {
  <div class="field-pair">
    <Field label="Name" value={edit @cake.name} required autofocus/>
    <Field label="Price" inputmode="decimal" value={edit @cake.price} required/>
  </div>
  <div>
    <label>"Description" <textarea rows="2" value={edit @cake.description}></textarea></label>
  </div>
  <div class="field-pair">
    <Field
      label="Hours of work"
      hint="From mixing to boxing, such as 2.5."
      inputmode="decimal"
      value={edit @cake.work}
      required
    />
    <Field
      label="Days ahead it may be made"
      hint="Enter 0 if it has to be made on the day."
      inputmode="numeric"
      value={edit @cake.days_ahead}
      required
    />
  </div>
  <fieldset class="looks">
    <legend>"Picture"</legend>
    for look in Look.all {
      <label>
        <input class="sr-only" type="radio" value={look.name} checked={edit @cake.look}/>
        <CakePicture look={look}/>
        {look.name}
      </label>
    }
  </fieldset>
}
