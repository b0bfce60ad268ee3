// Small labels that the panels share.
import icons { Icon }
import ../causes { Blame }
import ../pallets { Pallet }

pub view PalletTag(pallet: Pallet) {
  <span class="tag stop-{pallet.stop}">{pallet.name()}</span>
}

pub view BlameTag(blame: Blame) {
  <span class="blame blame-{blame.name}">
    if blame == :loading { <Icon name={icons.forklift}/> } else { <Icon name={icons.clock}/> }
    {blame.label}
  </span>
}

pub view PalletHeading(pallet: Pallet, title: Str, detail: Str) {
  <header>
    <PalletTag pallet={pallet}/>
    <hgroup><h2>{title}</h2><p>{detail}</p></hgroup>
  </header>
}
