// A guide's badge number and name, as they appear everywhere.
pub view GuideName(number: Int, name: Str) {
  <span class="guide-name"><span class="token">{number}</span>" "<span>{name}</span></span>
}

pub view GuideLink(number: Int, name: Str) {
  <a class="guide-link" href="/guides/{number}"><GuideName number={number} name={name}/></a>
}
