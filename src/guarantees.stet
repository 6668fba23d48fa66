// The proofs of what a user can rely on, in the order of NOTES.md's numbered rules. Nothing here
// runs. The other rules are claimed by the function that keeps each:
// - Rule 6 is on `report.gaps_by_scene`, and 7 is in access.stet and `State.rules`.
// - Rules 8 and 9 are on `linking.links_of`. So are the last sentence of rule 11, and that every
//   inferred link has the grounds that rule 2 asks for.
// - Rule 5 is only tested, in question.tests.
import ./answer { Answer, Lists }
import ./cards
import ./catalog { Catalog, Match }
import ./footage
import ./job { Job }
import ./lessons
import ./linking
import ./name_starts
import ./names
import ./namesakes
import ./other_frames
import ./paths
import ./proposing
import ./search { Search }
import ./source { Source }
import ./tags
import ./unmoved

// Rule 1.
pub proof fn every_link_has_its_frames_and_card(lists: Lists, answers: [Answer]) {
  claim if linking.links_of(lists.job(answers)) returns links {
    every clip, link in links { link.pair.clip == clip and lists.can_link(link.pair) }
  }
}

// Rule 2. Whatever two cards' namesakes are called, a file of that name needs frames, a label or a
// folder to be inferred for one of them.
pub proof fn a_shared_name_is_not_enough(
  catalog: Catalog,
  pair: Match,
  clip: Source,
  rival: Source,
  file: Source,
) {
  require catalog.expected.get(pair.clip) == clip,
    catalog.found.get(pair.file) == file,
    catalog.expected.has(rival)
  require clip.name == rival.name, file.name == clip.name, not cards.from_one_card(clip, rival)
  require file.media.overlaps(rival.media),
    if source.same_frames(file, clip) { source.same_frames(file, rival) }
  require if clip.label is some(label) {
    label == rival.label or not file.has_label_or_folder_spec(label)
  }

  require every folder in clip.folders {
    rival.folders.has(folder) or not file.has_label_or_folder_spec(folder)
  }

  claim not namesakes.has_grounds_against_all(catalog, pair)

  prove every tag: Text {
    if clip.has_label_or_folder_spec(tag)
        and tag.size > 0
        and not file.has_label_or_folder_spec(tag) {
      not tags.file_points_to_clip_spec(file, tag, clip, catalog.starts)
    }
  } by {
    if clip.has_label_or_folder_spec(tag) {
      name_starts.a_start_counts_unless_it_is_anothers(catalog.starts, catalog.expected, clip, tag)
    }
  }
}

// Rule 2. Two cards were read at one mount point. A file there isn't given to either on its path
// alone.
pub proof fn a_shared_path_is_not_enough(catalog: Catalog, pair: Match, other: Size) {
  require unmoved.holds_of(catalog, pair), other != pair.clip, other < catalog.expected.size

  claim catalog.expected.get(pair.clip) is some(clip)
    and catalog.found.get(pair.file) is some(file)
    and if catalog.expected[other].media.path == clip.media.path {
      namesakes.has_grounds(file, clip, catalog.expected[other], catalog.starts)
    }
}

// Rule 3. Withdrawing an answer leaves it out of `answers`, so a link that only it led to can't
// remain.
pub proof fn every_link_is_in_place_or_follows_from_an_answer(lists: Lists, answers: [Answer]) {
  claim if lists.job(answers) returns job {
    if linking.links_of(job) returns links {
      every _, link in links {
        match link.basis {
          :in_place => job.is_in_place(link.pair)
          :confirmed => lists.says(answers, :confirm, link.pair)
          :by_pattern(yes) | :by_search(yes) => lists.says(answers, :confirm, yes)
            and proposing.follows(job, lessons.lesson_of(job.catalog, yes), link)
        }
      }
    }
  }
}

// Rule 4.
pub proof fn answers_are_obeyed(lists: Lists, answers: [Answer], pair: Match) {
  require answer.agree(answers)

  claim if linking.links_of(lists.job(answers)) returns links {
    (if lists.says(answers, :confirm, pair) { links.get(pair.clip)?.pair == pair })
      and if lists.says(answers, :reject, pair) { links.get(pair.clip)?.pair != pair }
  }
}

pub proof fn no_two_clips_share_a_file(lists: Lists, answers: [Answer], a: Size, b: Size) {
  require answer.agree(answers), a != b

  claim if linking.links_of(lists.job(answers)) returns links {
    if links.get(a) is some(first) and links.get(b) is some(second) {
      first.pair.file != second.pair.file
    }
  }
}

// Rules 8 and 10.
pub proof fn a_search_keeps_to_its_rules(job: Job, clip: Size) {
  claim if linking.links_of(job) returns links {
    if links.get(clip) is some(link) and link.basis is :by_search(yes) {
      job.searches.get(yes) is some(folder)
        and job.catalog.expected.get(clip) is some(wanted)
        and job.catalog.found.get(link.pair.file) is some(file)
        and job.catalog.expected.get(yes.clip) is some(yes_clip)
        and job.catalog.found.get(yes.file) is some(yes_file)
        and Search(folder, yes_clip, yes_file).singles_out(job.catalog, job.rejected, link.pair)
        and file.path.starts_with(paths.folder_prefix(folder))
        and names.stands_in(wanted.name.bytes, file.name)
        and other_frames.shows_its_card_spec(job.catalog, link.pair)
    }
  }
}

// Rule 10. A picture doesn't get its sound's file, and Interview doesn't get Interview 2's.
pub proof fn a_search_takes_no_other_clips_file(job: Job, clip: Size) {
  claim if linking.links_of(job) returns links {
    if links.get(clip) is some(link) and link.basis is :by_search(yes) {
      job.catalog.expected.get(clip) is some(wanted)
        and job.catalog.expected.get(yes.clip) is some(confirmed)
        and job.catalog.found.get(link.pair.file) is some(file)
        and paths.extension(wanted.path) == paths.extension(confirmed.path)
        and not search.bears_a_longer_name(job.catalog, wanted.name.bytes, file)
    }
  }
}

// Rule 11.
pub proof fn a_clip_is_in_place_only_at_its_own_path(lists: Lists, answers: [Answer], clip: Size) {
  claim if linking.links_of(lists.job(answers)) returns links {
    if links.get(clip) is some(link) and link.basis is :in_place {
      lists.clips.get(clip) is some(wanted)
        and lists.files.get(link.pair.file) is some(file)
        and file.path == wanted.media.path
    }
  }
}

// Rule 11. Unless both state the same card, the file has nothing that the clip couldn't have left
// there.
pub proof fn no_clip_is_in_place_on_another_take(lists: Lists, answers: [Answer], at: Size) {
  claim if lists.job(answers) returns job {
    if linking.links_of(job) returns links {
      if links.get(at) is some(link) and link.basis is :in_place {
        job.catalog.expected.get(at) is some(clip)
          and job.catalog.found.get(link.pair.file) is some(file)
          and (footage.state_the_same_card(file.media, clip.media)
            or (footage.has_frames(clip.media, file.media.start_frame, file.media.length)
              and every rival in job.catalog.expected {
                not unmoved.is_namesakes_take_spec(file, clip, rival)
              }))
      }
    }
  }
}

// Whatever the editor says of other clips and files, one that's just as it was stays where it is,
// unless only its file states a card, and that's a namesake's.
pub proof fn a_healthy_clip_is_left_alone(lists: Lists, answers: [Answer], pair: Match) {
  require lists.can_link(pair)
  require answer.is_as_seen(lists.clips[pair.clip].media, lists.files[pair.file])
  require every other, rival in lists.clips {
    other == pair.clip or rival.media.path != lists.files[pair.file].path
  }

  require not lists.says(answers, :reject, pair)
  require every other: Match {
    if lists.says(answers, :confirm, other) { other.clip != pair.clip and other.file != pair.file }
  }

  require if lists.job(answers) returns job {
    (clip, file) = (job.catalog.expected[pair.clip], job.catalog.found[pair.file])
    clip.label is not none or every rival in job.catalog.expected {
      if rival.name == clip.name { not unmoved.states_card_of(file, rival, clip) }
    }
  }

  claim if linking.links_of(lists.job(answers)) returns links {
    links.get(pair.clip) is some(link) and link.pair == pair and link.basis is :in_place
  }

  prove if lists.job(answers) returns job { unmoved.is_the_same_take_spec(job.catalog, pair) }
  prove if lists.job(answers) returns job { unmoved.holds_of(job.catalog, pair) }
  prove if lists.job(answers) returns job { job.is_in_place(pair) }
}

// Rule 12. The claims about a file's card all go through one of these two questions.
pub proof fn a_shared_start_names_no_card(
  catalog: Catalog,
  a: Source,
  b: Source,
  tag: Str,
  file: Source,
  clip: Source,
) {
  require catalog.expected.has(a), catalog.expected.has(b), not cards.from_one_card(a, b)
  require name_starts.has_start(a, tag), name_starts.has_start(b, tag)
  require any listed in catalog.expected { listed.has_label_or_folder_spec(tag) }
  require not file.has_label_or_folder_spec(tag)

  claim not tags.file_points_to_clip_spec(file, tag, clip, catalog.starts)
  claim not tags.file_points_to_card(file, tag, catalog.starts)

  name_starts.a_start_counts_unless_it_is_anothers(catalog.starts, catalog.expected, clip, tag)
}
