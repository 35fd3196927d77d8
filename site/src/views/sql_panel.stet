import extra/code_view
import /site/src/rules/sql
import /site/src/state/files
import /site/src/state/work

pub view SqlPanel() {
  live script = sql.script(work.brief, work.tables)

  if work.tables.is_empty() {
    <p class="nothing">"The SQL for your tables is written here."</p>
  } else {
    <code_view.Code text={@script} language="sql" title="PostgreSQL" line_numbers={false}>
      view buttons() {
        <button class="small ghost" on.click={files.download(@script, "sql")}>"Download"</button>
      }
    </code_view.Code>
  }
}
