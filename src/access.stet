// Who is calling, and what they may do. A handler's first parameter is one of the checks here.
import codec
import error
import settings
import server/auth
import server/config
import server/http { SignedIn }
import server/verbs { NoDatabase }
import ./state { database }
import ./transfer { Cause }

// These aren't ranks: a supervisor may not do what the chat system does.
const agent_role = 0
const chat_system_role = 1
const supervisor_role = 2

pub type Tokens { supervisors: config.Tokens, chat_systems: config.Tokens }

pub fn read_tokens() -> Tokens {
  supervisors = config.tokens_from_env("SUPERVISOR_TOKENS")
  chat_systems = config.tokens_from_env("CHAT_SYSTEM_TOKENS")
  if supervisors.overlaps(chat_systems) or chat_systems.names().any(name => supervisors.has(name)) {
    fail settings.invalid("CHAT_SYSTEM_TOKENS", "it shares a name or a token with a supervisor")
  }

  Tokens { supervisors, chat_systems }
}

pub fn sign_in(tokens: Tokens, request: http.SignInRequest) -> auth.SignIn<Text> {
  if auth.verify_token(request.bearer(), tokens.supervisors) is some(verified) {
    return auth.by_proof(verified, supervisor_role)
  }

  if auth.verify_token(request.bearer(), tokens.chat_systems) is some(verified) {
    return auth.by_proof(verified, chat_system_role)
  }

  auth.by_hash(request.bearer(), hash => {
    agent_id = database.state().agent_with_key(codec.hex(hash)) else return :unknown
    :found(caller_id_of(agent_id), agent_role)
  })
}

// The prefix keeps an agent apart from a supervisor of the same name.
fn caller_id_of(agent_id: Str) -> Text { "agent:{agent_id}" }

fn permit(is_allowed: Bool) {
  if not is_allowed {
    fail error.forbidden("your role may not do this", code: "not_allowed")
  }
}

pub check Supervisor { pub readonly by: SignedIn<Text> }

pub Supervisor is verbs.Caller<Text> {
  checks = ["not an agent", "not the chat system"]

  fn admit(take by: SignedIn<Text>, _given: (), edit _tx: NoDatabase) -> Supervisor {
    permit(by.role == supervisor_role)
    Supervisor { by }
  }
}

pub check ChatSystem { pub readonly by: SignedIn<Text> }

pub ChatSystem is verbs.Caller<Text> {
  checks = ["not an agent", "not a supervisor"]
  fn admit(take by: SignedIn<Text>, _given: (), edit _tx: NoDatabase) -> ChatSystem {
    permit(by.role == chat_system_role)
    ChatSystem { by }
  }
}

// A supervisor or the chat system, who may both see every chat and agent.
pub check Overseer {}

pub Overseer is verbs.Caller<Text> {
  checks = ["not an agent"]
  fn admit(take by: SignedIn<Text>, _given: (), edit _tx: NoDatabase) -> Overseer {
    permit(is_overseer(by))
    Overseer {}
  }
}

pub data AgentPath { id: Text }

// The agent whom the path names.
pub check ThatAgent { pub readonly by: SignedIn<Text> }

pub ThatAgent is verbs.Caller<Text> {
  checks = ["not another agent", "not a supervisor", "not the chat system"]
  fn admit(take by: SignedIn<Text>, given: AgentPath, edit _tx: NoDatabase) -> ThatAgent {
    permit(is_agent(by, given.id))
    ThatAgent { by }
  }
}

pub check ThatAgentOrOverseer { pub readonly by: SignedIn<Text> }

pub ThatAgentOrOverseer is verbs.Caller<Text> {
  checks = ["not another agent"]
  fn admit(take by: SignedIn<Text>, given: AgentPath, edit _tx: NoDatabase) -> ThatAgentOrOverseer {
    permit(is_agent(by, given.id) or is_overseer(by))
    ThatAgentOrOverseer { by }
  }
}

pub fn ThatAgentOrOverseer.is_that_agent(self) -> Bool { not is_overseer(@by) }

// The path doesn't say whose chat it is, so the route calls `permit_transfer` inside its change.
pub check AgentOrSupervisor { pub readonly by: SignedIn<Text> }

pub AgentOrSupervisor is verbs.Caller<Text> {
  checks = ["not the chat system"]
  fn admit(take by: SignedIn<Text>, _given: (), edit _tx: NoDatabase) -> AgentOrSupervisor {
    permit(by.role == agent_role or by.role == supervisor_role)
    AgentOrSupervisor { by }
  }
}

// Fails unless the caller may take a chat from that agent, and returns the cause to record.
pub fn AgentOrSupervisor.permit_transfer(self, from: Str) -> Cause {
  if @by.role == supervisor_role { return :supervisor }
  permit(is_agent(@by, from))
  :agent
}

fn is_agent(by: SignedIn<Text>, agent_id: Str) -> Bool {
  by.role == agent_role and by.id == caller_id_of(agent_id)
}

fn is_overseer(by: SignedIn<Text>) -> Bool {
  by.role == supervisor_role or by.role == chat_system_role
}
