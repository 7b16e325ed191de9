// Who is calling.
import server/auth
import server/http
import server/members
import server/members_sql

pub const admin_role = 1

pub const accounts = members_sql.Accounts { options: members.Options { idle_timeout: 12h } }

pub fn sign_in(request: http.SignInRequest) -> auth.SignIn<Text> {
  members_sql.identify_caller(request, accounts)
}
