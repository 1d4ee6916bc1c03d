/* A workshop's members. */
.people li { align-items: center; gap: .6rem }
dialog .people { padding: 0; border: 0; background: none }

/* Invitations. */
.invitation { display: grid; justify-items: center; gap: 1rem; max-width: 28rem; margin: 2rem auto; text-align: center }
.invitation > * { margin: 0 }
.invite { display: grid; gap: .5rem; padding: 1rem; border: 1px dashed var(--input); border-radius: var(--radius); text-align: center }
.invite code { background: none; border: 0; font-size: 1.25rem; font-weight: 600; letter-spacing: .02em; user-select: all }
