// Copies a floor's link, and shows it.
import browser
import ../rules/design { Design }
import ../rules/link { code_of, link_prefix }
import ./panel { Panel }

// `is_copied` is none until the browser has answered.
data Shared { name: Text, link: Text, is_copied: Bool? = none }

var shared: Shared? = none

pub action copy_link(design: Design) {
  restart if running

  link = "{window.origin}/#{link_prefix}{code_of(design)}"
  @shared = Shared { name: design.name, link }
  is_copied = await Clipboard.write(link)
  if edit @shared is some(it) { it.is_copied = is_copied }
}

pub view SharedLink() {
  if @shared is some(it) {
    <Panel class="share" title="Share" on.close={@shared = none}>
      <p>"Anyone who opens this link can play " <bdi>{it.name}</bdi> "."</p>
      <textarea aria-label="Link" readonly value={it.link}></textarea>
      <p class="copied" role="status">
        match it.is_copied {
          some(true) => "The link has been copied."
          some(false) => "This browser wouldn't copy it, so select the link and copy it yourself."
          none => {}
        }
      </p>
    </Panel>
  }
}
