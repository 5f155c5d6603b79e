// Gives a draft its owner, group and mode. A new file takes its pattern's, by `copy_access`, and a
// changed file keeps its own, by `CheckedDrafts`.
part of disk

// A new file wasn't created, since the wrong people could have read it.
pub data GroupRefused { file: Text, pattern: Text }

pub fn GroupRefused.message(self) -> Text {
  "{@file}: it can't be given the group of {@pattern}, and that would change who may read it"
}

const owner_may_write = 0o200

// Returns false if the draft can't have the pattern's group, and that changes who may read it.
fn copy_access(pattern: io.File, draft: OpenFile) -> Bool {
  wanted = file_details.metadata_of(pattern)

  // copy_permissions tries these too, but would take a failing disk for a refusal.
  give_if_allowed(draft, group: wanted.group)
  give_if_allowed(draft, user: wanted.user)

  // With this mask, a group that only makes a difference to writing or running isn't insisted on.
  if not file_details.copy_permissions(pattern, draft, mask: 0o444) { return false }

  file_details.set_metadata(draft, mode: (wanted.mode & 0o777) | owner_may_write)
  true
}

// Disk.draft gives a draft the original's owner, group and mode, but passes over any error in that.
// A batch doesn't show its drafts, so this checks each one on its way there. Saving files one by
// one would show them, but costs two syncs for each.
type CheckedDrafts { original: Metadata }

CheckedDrafts is Disk {
  forward open, open_like, open_to_change, open_above, save_target, draft_in_turn, draft_like
  forward create_to_replace, publish, copy_range, read_at, read_at_yielding, write_at, sync
  forward sync_yielding, resize, reserve, truncate_and_reopen, size, stat_file, lock, is_locked
  forward sync_parent, unlink, keep_open, free_space, close, real_path

  fn draft(self, folder: OpenFile, name: [u8], overwrite: Overwrite, mode: Int?) -> Disk.draft {
    // No draft is handed on unless it passed the check.
    claim if result is :ok(_) { retry_giving_access returned :made_no_difference }

    answer = Disk.draft(folder, name, overwrite, mode)
    :ok(draft) = answer else return answer
    reason = {
      if retry_giving_access(draft, @original) is :made_no_difference { return answer }
      FsError.other
    } catch e {
      e.reason
    }

    _ = Disk.unlink(draft)  // If this fails too, the next save removes the draft.
    :failed(reason)
  }
}

type Retry = made_no_difference | changed_the_draft

// A draft may only lack what this user isn't allowed to give it. So if another try changes it, the
// first one met a disk error or a full quota.
fn retry_giving_access(draft: OpenFile, original: Metadata) -> Retry {
  given = owners_and_mode(file_details.metadata_of(draft))
  if given == owners_and_mode(original) { return :made_no_difference }

  give_if_allowed(draft, group: original.group)
  give_if_allowed(draft, user: original.user)
  give_if_allowed(draft, mode: original.mode & 0o777)
  retried = owners_and_mode(file_details.metadata_of(draft))
  if retried == given { :made_no_difference } else { :changed_the_draft }
}

fn owners_and_mode(file: Metadata) -> (Int, Int, Int) { (file.user, file.group, file.mode & 0o777) }

// In a container, an id from outside it is :invalid.
fn give_if_allowed(draft: OpenFile, user: Int? = none, group: Int? = none, mode: Int? = none) {
  file_details.set_metadata(draft, mode: mode, user: user, group: group) catch io.Error {
    reason: :denied | :invalid | :unsupported,
    ..,
  } {}
}
