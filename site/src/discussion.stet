// The remarks on a core, and a form to add one.
import avatar { Avatar }
import widgets/relative_time { RelativeTime }
import ../../src/remarks { ShownRemark }

pub view Discussion(core_id: Text, thread: [ShownRemark]) {
  for remark in thread {
    <article class="remark">
      <Avatar name={remark.author}/>
      <div>
        <div class="row">
          <strong>{remark.author}</strong>
          <small class="muted"><RelativeTime at={remark.written_at} is_past={true}/></small>
          if remark.is_mine {
            <button
              class="link small end"
              on.click={await Server.remarks.take_back(core_id, remark.id)}
            >
              "Take back"
            </button>
          }
        </div>
        <p class="written">{remark.text}</p>
      </div>
    </article>
  }
  <form
    on.submit={
      await Server.remarks.add(core_id, form)
      form.reset()
    }
  >
    <div>
      <textarea
        name="text"
        aria-label="Your remark"
        placeholder="What should people know before they vote?"
        required
      ></textarea>
    </div>
    <button>"Post remark"</button>
  </form>
}
