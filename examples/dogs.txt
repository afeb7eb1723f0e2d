The Control of Dogs Regulations

1. These Regulations apply to every dog kept in the district of a local authority.

2. In these Regulations—
    “keeper” means the person who has charge of a dog;
    “warden” means an officer appointed by the local authority.

Licences

3.—(1) A keeper must apply to the local authority for a licence within 28 days of taking charge of a dog.
    (2) An application must give—
        (a) the name and address of the keeper;
        (b) the breed and age of the dog.
    (3) The fee for a licence is £15.

4. A warden who seizes a dog must give notice to its keeper, and must give notice to the police if the keeper cannot be found.

Offences

5. A keeper who fails without reasonable excuse to comply with paragraph 3 commits an offence.

6. The local authority must publish a report on the working of these Regulations each year.
