// Works out where each page of the earlier copy went. Pages are known by their positions in a tree.
import ./drift { Sighting, Trail }
import ./leads { Lead, convincing_share, notable_share, supporting_share }
import ./names
import ./page { Page }
import ./tree { Tree }
import ./wording { Comparison, max_repeats }

// `stays` is the page that still stands for the earlier one at its address, whatever was split off.
pub data PageMove { leads: List<Lead>, stays: Int?, trail: Trail }

// A title and a name together can decide between a split page's parts, but neither can alone.
const title_bonus = 20
const name_bonus = 15
const address_bonus = 15

type Identity { path: Text, address: Text, name: Text, title: Text }

pub fn find(earlier: Tree, current: Tree, compared: Comparison) -> List<PageMove> {
  before = earlier.pages.map((path, found) => identify(path, found))
  after = current.pages.map((path, found) => identify(path, found))
  var by_name = Map<Text, List<Int>>(), by_address = Map<Text, List<Int>>()
  for at, identity in after {
    by_name.get_or_insert(identity.name, []).push(at)
    by_address.get_or_insert(identity.address, []).push(at)
  }

  var all_leads = List<List<Lead>>()
  for from, identity in before {
    var related = copy by_address.get(identity.address) else []
    if by_name.get(identity.name) is some(same_name) and same_name.size <= max_repeats {
      related.extend(same_name)
    }

    all_leads.push(leads.gather(compared, from, related).map(lead => {
      weigh(lead, identity, after[lead.to], compared.is_identical(from, lead.to))
    }))
  }

  owners = leads.find_owners(all_leads)
  List.filled_by(before.size, from => {
    kept = leads.discount(all_leads[from], from, owners, compared)
    trail = trail_of(from, kept, after, compared)
    PageMove { stays: find_stay(before[from], kept, after), leads: kept, trail }
  })
}

// guide.md and guide/index.md have the same address, and are both named "guide".
fn identify(path: Str, found: Page) -> Identity {
  address = if names.is_index(path) { names.folder_of(path) } else { names.stem(path) }
  Identity { path, address, name: names.name_of(address), title: found.title() }
}

fn weigh(lead: Lead, before: Identity, after: Identity, is_identical: Bool) -> Lead {
  is_namesake = before.title == after.title and not before.title.is_empty()
  var bonus = if is_namesake { title_bonus } else { 0 }
  if before.name == after.name { bonus += name_bonus }
  if before.address == after.address { bonus += address_bonus }
  Lead {
    ..lead,
    share: if is_identical { 100 } else { lead.share },
    is_namesake,
    needed_share: if is_namesake { supporting_share } else { convincing_share },
    bonus,
  }
}

fn find_stay(before: Identity, found: [Lead], after: [Identity]) -> Int? {
  here = found.filter(lead => after[lead.to].address == before.address and not lead.is_taken)
  lead = try (here.first_where(lead => after[lead.to].path == before.path) else here.first())
  is_recognized = lead.is_namesake or lead.share >= notable_share
  is_rewritten =
    after[lead.to].path == before.path and not found.any(other => other.is_convincing())
  if is_recognized or is_rewritten { lead.to } else { none }
}

fn trail_of(from: Int, found: [Lead], after: [Identity], compared: Comparison) -> Trail {
  suspects = found.filter(lead => not lead.is_taken).sorted_by(lead => lead.to)
  sightings = suspects.filter_map(lead => {
    whole = try lead.portion
    Sighting {
      place: :page(after[lead.to].path),
      own: whole,
      whole,
      is_version: lead.is_version(from, compared),
    }
  })

  // A page whose wording is all boilerplate has no sightings, and goes by its score.
  drift.follow(
    sightings,
    lives_on: sightings.is_empty() and suspects.any(lead => lead.is_convincing()),
  )
}
