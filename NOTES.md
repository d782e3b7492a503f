# Notes

## Open questions

- **Does an import that was itself undone still count as having touched a contact?** The spec says
  that a contact is removed "only if nothing has touched it since", and that it stays if other work
  "now relies" on it. Here an undone import no longer counts. So if a bad file was loaded twice,
  undoing both imports removes its contacts, in either order. A person's edit or note always counts.
- **What is left of a contact that has to stay?** Here the import's values are withdrawn from it as
  from any other contact, apart from the email address, which is how the contact is known.
- **Is a server for one team?** Here it is: every member sees all of its contacts and imports.

## Rules that must always hold

1. Undoing an import never erases a value that a person or another import wrote.
2. A contact that an import created is removed only if nothing has touched it since.
3. Created, updated, unchanged and rejected rows add up to the rows submitted.
4. An undone import leaves none of its values behind, but for the address of a contact that stays.
5. Every value names the person or the import that wrote it.
6. Only an administrator commits or undoes an import, and each happens once, in full or not at all.
7. A commit does just what the dry run that the administrator approved had listed.
